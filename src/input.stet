// Reads a company's rules and a mandate from JSON. An unknown field is an error, since a misspelled
// rule or expiry would otherwise be dropped.
import format
import json { Json }
import time
import ./charge { Amount }
import ./company { Rules, Span, Threshold }
import ./history { Entry, Event }
import ./mandate { Terms }
import ./schedule { Period, Schedule }

type SpanText { span: Span }

SpanText is Shown, FromText {
  misfit = "must be a length of time, such as 24h or 3d"

  fn text(self) -> Text { "{@span}" }
  fn read(text: Str) -> SpanText? {
    SpanText { span: try Span.of(try time.parse_duration(text)) }
  }
}

data RulesFile is Json {
  notice_period: SpanText,
  notice_valid_for: SpanText?,
  confirm_above: Threshold?,
  retry_waits: List<SpanText> = [],
  final_declines: List<Text> = [],
}

pub fn read_rules(source: [u8]) -> Rules {
  file = json.decode_strict<RulesFile>(source)
  Rules {
    notice_period: file.notice_period.span,
    notice_valid_for: file.notice_valid_for?.span,
    confirm_above: file.confirm_above,
    retry_waits: file.retry_waits.map(wait => wait.span),
    final_declines: file.final_declines,
  }
}

data FileEntry { at: Moment, event: format.Flat<Event> }

data MandateFile is Json {
  starts: time.Date,
  expires: time.Date?,
  period: Period,
  time_zone: Text,
  limit: Amount,
  history: List<FileEntry>,
}

pub fn read_mandate(source: [u8]) -> (Terms, List<Entry>) {
  file = json.decode_strict<MandateFile>(source)
  schedule = Schedule.of(file.starts, file.period, file.time_zone) else fail json.Error {
    path: "time_zone",
    reason: "must be a zone's name, such as Europe/London",
  }

  if file.expires is some(day) and day <= file.starts {
    fail json.Error { path: "expires", reason: "must be after the day that the mandate starts" }
  }

  terms = Terms { schedule, limit: file.limit, expires: file.expires }
  (terms, file.history.map(entry => Entry { at: entry.at, event: entry.event.value }))
}
