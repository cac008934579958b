// Reads a company's rules and a mandate from JSON. An unknown field is an error, since a misspelled
// rule or expiry would otherwise be dropped.
import format
import json { Json }
import system
import time
import ./charge { Amount }
import ./company { Rules, Span, Threshold }
import ./history { Entry, Event }
import ./mandate { Terms }
import ./schedule { Period, Schedule }

type SpanText { span: Span }

SpanText is Shown, FromText {
  misfit = "must be a length of time, such as 24h or 3d"

  fn text(self) -> Text { "{@span}" }
  fn read(text: Str) -> SpanText? {
    SpanText { span: try Span.of(try time.parse_duration(text)) }
  }
}

data RulesFile is Json {
  notice_period: SpanText,
  notice_valid_for: SpanText?,
  confirm_above: Threshold?,
  retry_waits: List<SpanText> = [],
  final_declines: List<Text> = [],
  retry_window: SpanText?,
}

pub fn read_rules(source: [u8]) -> Rules {
  file = decode<RulesFile>(source)
  Rules {
    notice_period: file.notice_period.span,
    notice_valid_for: file.notice_valid_for?.span,
    confirm_above: file.confirm_above,
    retry_waits: file.retry_waits.map(wait => wait.span),
    final_declines: file.final_declines,
    retry_window: file.retry_window?.span,
  }
}

data FileEntry { at: Moment, event: format.Flat<Event> }

data MandateFile is Json {
  starts: time.Date,
  expires: time.Date?,
  period: Period,
  time_zone: Text,
  limit: Amount,
  history: List<FileEntry>,
}

pub fn read_mandate(source: [u8]) -> (Terms, List<Entry>) {
  file = decode<MandateFile>(source)
  schedule = Schedule.of(file.starts, file.period, file.time_zone)
    else fail bad_field("time_zone", "must be a zone's name, such as Europe/London")

  if file.expires is some(day) and day <= file.starts {
    fail bad_field("expires", "must be after the day that the mandate starts")
  }

  terms = Terms { schedule, limit: file.limit, expires: file.expires }
  (terms, file.history.map(entry => Entry { at: entry.at, event: entry.event.value }))
}

fn bad_field(path: Str, reason: LogLine) -> json.Error { showing_path(json.Error { path, reason }) }

fn decode<T: Json + Owned>(source: [u8]) -> T {
  json.decode_strict<T>(source) catch e { fail showing_path(e) }
}

// Left to itself, an error may print its path as *, which doesn't say what to correct.
fn showing_path(error: json.Error) -> json.Error {
  error.with_logged_path(system.unquoted_line(error.path))
}
