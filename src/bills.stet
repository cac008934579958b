// Which notices are used. That's kept for the whole mandate, since an attempt in one cycle may name
// a notice of another.

pub type Bills {
  // For each notice, the ids of the attempts on it that haven't failed.
  pub readonly holders: Map<Text, Set<Text>> = Map(),
}

pub fn Bills.new() -> Bills { Bills {} }

pub fn Bills.hold(edit self, notice: Str, attempt: Str) {
  @holders.get_or_insert(notice, Set()).add(attempt)
}

pub fn Bills.release(edit self, notice: Str, attempt: Str) {
  _ = @holders[notice].swap_remove(attempt)
}

pub fn Bills.is_used(self, notice: Str) -> Bool {
  @holders.get(notice) is some(attempts) and not attempts.is_empty()
}
