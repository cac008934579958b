// A mandate's state, and what's always true of it. Each of its jobs has a part of its own.
part mandate/replaying, mandate/recording, mandate/handlers, mandate/deciding
part mandate/counting, mandate/following, mandate/promises, mandate/lemmas

import time
import ./account { Account }
import ./bills { Bills }
import ./charge { Amount, Charge, Refusal }
import ./company { Rules }
import ./history {
  AccountUpdate, Announcement, Collection, Decline, Entry, Event, PauseRequest, Problem, Reference,
}
import ./ledger { Attempt, Ledger, Outcome }
import ./meaning
import ./notice { Notice }
import ./permission { Amendment, Permission, Version }
import ./retries { Failure, Outlook }
import ./schedule { Cycle, Schedule }

// The mandate as it was signed. `expires` is the first day on which nothing may be charged.
pub data Terms { schedule: Schedule, limit: Amount, expires: time.Date? = none }

// What a charge rests on. `notice` is the one that it named, or else the one that supports it or
// came closest.
pub data Verdict { cycle: Cycle, version: Int, notice: Text?, refusals: List<Refusal> }

pub fn Verdict.is_approved(self) -> Bool { @refusals.is_empty() }

// Only each cycle's own attempts have to fit in 64 bits, and strays may belong to many cycles.
type StrayTotal = i128 where it >= 0

pub type Mandate {
  pub readonly rules: Rules,
  pub readonly schedule: Schedule,
  pub readonly permission: Permission,
  pub readonly ledgers: Map<Cycle, Ledger> = Map(),
  pub readonly bills: Bills = Bills(),
  // What strays may have taken during each cycle. Only counting by bill has strays, or tells the
  // account of attempts.
  strays: Map<Cycle, StrayTotal> = Map(),
  pub readonly account: Account = Account(),
  // How each attempt stood when it was made, in the order that they were made.
  pub readonly verdicts: Map<Text, Verdict> = Map(),
  amendment_ids: Set<Text> = Set(),
  notice_cycles: Map<Text, Cycle> = Map(),
  pub readonly last_event: Moment? = none,
  // True once `record` has rejected an entry, which may have been a revocation or a payment.
  pub readonly has_missed_event: Bool = false,
  // What was signed, and every entry that has been recorded since. These exist only in proofs.
  pub readonly signed_limit: ProofOnly<Amount>,
  pub readonly history: ProofOnly<List<Entry>> = proof_only([]),
}
  claim every cycle, book in @ledgers {
    every _, notice in book.notices { @schedule.cycle_at(notice.due) == cycle }
  }

  claim every cycle, book in @ledgers {
    every _, attempt in book.attempts {
      @is_well_named(attempt.charge.notice)
        and @cycle_of(attempt.charge) == cycle
        and (attempt.charge.notice is none or attempt.notice == attempt.charge.notice)
    }
  }

  // A notice is extended just if there's a retry window, and a lawful attempt on it has failed.
  claim every _, book in @ledgers {
    every id, notice in book.notices {
      if notice.is_extended {
        @rules.retry_window is not none and any made, attempt in book.attempts {
          attempt.notice == id and attempt.outcome is :failed(_) and not @is_flagged(made)
        }
      }
    }
  }

  claim every _, book in @ledgers {
    every made, attempt in book.attempts {
      if @rules.retry_window is not none
          and attempt.outcome is :failed(_)
          and not @is_flagged(made) {
        if attempt.notice is some(id) and book.notices.get(id) is some(notice) {
          notice.is_extended
        }
      }
    }
  }

  claim if @rules.retry_window is none { @strays.is_empty() }

  // An id leads to the one cycle that has its notice or its attempt.
  claim every cycle, book in @ledgers {
    every id, _ in book.notices { @notice_cycles.get(id) == cycle }
  }

  claim every cycle, book in @ledgers {
    every id, _ in book.attempts {
      @verdicts.get(id) is some(verdict) and verdict.cycle == cycle
    }
  }

  // An attempt only takes a notice of another cycle if it names it.
  claim every cycle, book in @ledgers {
    every _, attempt in book.attempts {
      if attempt.notice is some(id) {
        @notice_cycles.get(id) is some(home) and (home == cycle or attempt.charge.notice == id)
      }
    }
  }

  // A bill is held by just those attempts on it that may have taken money.
  claim every _, book in @ledgers {
    every id, attempt in book.attempts {
      if attempt.held_notice() is some(notice) { @bills.is_held_by(@bills.bill_of(notice), id) }
    }
  }

  claim every bill, attempts in @bills.holders {
    every id in attempts {
      @verdicts.get(id) is some(verdict)
        and @ledgers.get(verdict.cycle) is some(book)
        and book.attempts.get(id) is some(attempt)
        and attempt.held_notice() is some(notice)
        and @bills.bill_of(notice) == bill
    }
  }

  // No two approved attempts that may have taken money share a bill.
  claim every _, attempts in @bills.holders {
    every id in attempts {
      every other in attempts { id == other or @is_flagged(id) or @is_flagged(other) }
    }
  }

  claim every pub method {
    if old @permission.is_revoked { @permission.is_revoked }
  }

  claim every pub method {
    if old @has_missed_event { @has_missed_event }
  }

  // No event changes the company's rules, the schedule or the term.
  claim every pub method {
    identical(@rules, old @rules)
      and identical(@schedule, old @schedule)
      and @permission.starts == old @permission.starts
      and @permission.expires == old @permission.expires
  }

  // The mandate stays just what its history says, and nothing is ever dropped from that history.
  claim every pub method {
    if (old self).follows_history() { @follows_history() }
  }

  claim every pub method {
    @signed_limit == old @signed_limit and (old @history).is_prefix_of(@history)
  }

pub fn Mandate.new(rules: Rules, terms: Terms) -> Mandate {
  claim result.is_under(rules, terms)
  claim result.history.is_empty() and result.follows_history() and not result.has_missed_event

  schedule = terms.schedule
  starts = schedule.start_of_day(schedule.first_day)
  expires = terms.expires.map(day => schedule.start_of_day(day))
  permission = Permission(terms.limit, starts, expires)
  Mandate { rules, schedule, permission, signed_limit: proof_only(terms.limit) }
}

// True if the mandate has these rules and this schedule, and its term starts and ends at local
// midnight on the signed dates.
pub spec fn Mandate.is_under(self, rules: Rules, terms: Terms) -> Bool {
  identical(@rules, rules)
    and identical(@schedule, terms.schedule)
    and @signed_limit == terms.limit
    and @schedule.day_begins_at(@schedule.first_day, @permission.starts)
    and match terms.expires {
      some(day) => @permission.expires is some(end) and @schedule.day_begins_at(day, end)
      none => @permission.expires is none
    }
}

const empty_ledger = Ledger()

fn Mandate.ledger(self, cycle: Cycle) -> read Ledger {
  claim if @ledgers.get(cycle) is some(book) {
    identical(result, book)
  } else {
    result.notices.is_empty() and result.attempts.is_empty()
  }

  @ledgers.get(cycle) else empty_ledger
}

// Leaves out whether it's extended, since a history doesn't say which attempts were lawful.
pub spec fn Mandate.notice(self, id: Text) -> Notice? {
  Notice { ..try @ledger(try @notice_cycles.get(id)).notices.get(id), is_extended: false }
}

pub spec fn Mandate.attempt(self, id: Text) -> Attempt? {
  verdict = try @verdicts.get(id)
  @ledger(verdict.cycle).attempts.get(id)
}

spec fn Mandate.is_flagged(self, id: Text) -> Bool {
  @verdicts.get(id) is some(verdict) and not verdict.refusals.is_empty()
}

// True if no notice is named, or one that has been sent.
pub spec fn Mandate.has_sent(self, named: Text?) -> Bool {
  if named is some(id) { @notice_cycles.has(id) }
}

// True if an attempt on this notice's bill, in any cycle, has succeeded or has no result.
pub spec fn Mandate.is_charged(self, notice: Text) -> Bool {
  any _, book in @ledgers {
    any _, attempt in book.attempts {
      attempt.held_notice() is some(held) and @bills.bill_of(held) == @bills.bill_of(notice)
    }
  }
}

// Adds up the unlawful attempts that were made during this cycle, and belong to another.
pub spec fn Mandate.taken_by_strays(self, cycle: Cycle) -> Int {
  @verdicts.keys().sum(id => @stray_amount(id, cycle))
}

spec fn Mandate.stray_amount(self, id: Text, cycle: Cycle) -> Int {
  made = @attempt(id) else return 0
  is_stray = @is_flagged(id) and @verdicts.get(id)?.cycle != cycle
  if is_stray and @schedule.cycle_at(made.charge.at) == cycle { made.exposure() } else { 0 }
}
