// What a customer could write down about a mandate with a retry window, on the calendar `utc`. It
// uses neither the model nor the library's functions.
import ./calendars
import ./company { Rules }
import ./history { Event }

pub data Diary {
  // Each notice's bill and cycle.
  notices: Map<Text, (Text, Int)> = Map(),
  // The notice and amount of each attempt that may have taken money.
  charged: Map<Text, (Text, Int)> = Map(),
  // The cycle during which each unlawful attempt was made.
  unlawful: Map<Text, Int> = Map(),
  failures: List<(Text, Moment)> = [],
  // The last limit that was seen during each cycle.
  limits: Map<Int, Int> = Map(),
  update_ids: List<Text> = [],
  on_account: List<Text> = [],
  is_account_closed: Bool = false,
}

pub fn cycle_in_utc(at: Moment) -> Int { calendars.utc.cycles.count(((_, starts)) => starts <= at) }

pub fn Diary.write(edit self, event: Event, at: Moment) {
  match event {
    :notice(sent) => {
      bill = if sent.replaces is some(id) { @notices[id].0 } else { sent.id }
      @notices[sent.id] = (bill, cycle_in_utc(sent.due))
    }
    :attempt(made) => {
      @charged[made.id] = (made.notice else panic("each attempt is named"), made.amount)
      @on_account.push(made.id)
    }
    :failed(decline) => {
      (named, _) = @charged.swap_remove(decline.id) else panic("each attempt fails once at most")
      @failures.push((@notices[named].0, at))
      if decline.code == "closed" and @on_account.has(decline.id) { @is_account_closed = true }
    }
    :account_updated(update) => {
      if update.id is some(id) {
        if @update_ids.has(id) { return }
        @update_ids.push(id)
      }

      @on_account.clear()
      @is_account_closed = false
    }
    else => {}
  }
}

pub fn Diary.expect_no_harm(self, rules: Rules, named: Str, amount: Int, at: Moment) {
  (bill, cycle) = @notices[named]
  failures = @failures.filter(failure => failure.0 == bill).map(failure => failure.1)
  expect failures.size <= rules.retry_waits.size
  for index, failure in failures { expect at - failure >= rules.retry_waits[index] }
  if failures.first() is some(first) { expect at - first < (rules.retry_window else 0s) }

  var total = amount
  for id, held in @charged {
    if @notices[held.0].1 == cycle or @unlawful.get(id) == cycle { total += held.1 }
  }

  expect total <= @limits[cycle] and total <= @limits[cycle_in_utc(at)]
  expect not @is_account_closed
}
