// Which notices make up one bill, which bills are used, and which have failed. That's kept for the
// whole mandate, since an attempt or a correction may name a notice of another cycle. A bill has
// its first notice's id.
import ./retries { Failure }

pub type Bills {
  // The bill of each notice that replaced another.
  pub readonly corrections: Map<Text, Text> = Map(),
  pub readonly replaced: Set<Text> = Set(),
  // For each bill, the ids of the attempts on it that haven't failed.
  pub readonly holders: Map<Text, Set<Text>> = Map(),
  // Each bill's failures, which are only kept if there's a retry window.
  pub readonly failures: Map<Text, List<Failure>> = Map(),
}

pub fn Bills.new() -> Bills { Bills {} }

pub fn Bills.bill_of(self, notice: Str) -> Str { @corrections.get(notice) else notice }

pub fn Bills.correct(edit self, earlier: Str, correction: Str) {
  @corrections[correction] = @bill_of(earlier)
  @replaced.add(earlier)
}

pub fn Bills.hold(edit self, notice: Str, attempt: Str) {
  claim every bill: Text {
    every id: Text {
      @is_held_by(bill, id)
        == ((old self).is_held_by(bill, id) or (bill == @bill_of(notice) and id == attempt))
    }
  }

  bill: Text = @bill_of(notice)
  @holders.get_or_insert(bill, Set()).add(attempt)
}

pub fn Bills.release(edit self, notice: Str, attempt: Str) {
  bill: Text = @bill_of(notice)
  _ = @holders[bill].swap_remove(attempt)
}

pub fn Bills.add_failure(edit self, notice: Str, failure: Failure) {
  claim every bill: Text {
    @failures_of_bill(bill)
      == if bill == @bill_of(notice) {
        (old self).failures_of_bill(bill) + [failure]
      } else {
        (old self).failures_of_bill(bill)
      }
  }

  bill: Text = @bill_of(notice)
  @failures.get_or_insert(bill, []).push(failure)
}

// Returns the failures of this notice's bill, through all of its corrections.
pub fn Bills.failures_for_notice(self, notice: Str) -> [Failure] {
  @failures.get(@bill_of(notice)) else []
}

// True if an attempt holds any notice of this notice's bill.
pub fn Bills.is_used(self, notice: Str) -> Bool {
  @holders.get(@bill_of(notice)) is some(attempts) and not attempts.is_empty()
}

pub spec fn Bills.failures_of_bill(self, bill: Str) -> [Failure] { @failures.get(bill) else [] }

pub spec fn Bills.is_held_by(self, bill: Str, attempt: Str) -> Bool {
  @holders.get(bill) is some(attempts) and attempts.has(attempt)
}
