// The customer's bank account, since they last gave new details.

pub type Account {
  // The ids of the attempts that were made on it.
  pub readonly attempts: Set<Text> = Set(),
  pub readonly has_final_decline: Bool = false,
}

pub fn Account.new() -> Account { Account {} }

pub fn Account.add_attempt(edit self, id: Str) { @attempts.add(id) }

// Does nothing if the attempt was made on an earlier account.
pub fn Account.decline_finally(edit self, attempt: Str) {
  if @attempts.has(attempt) { @has_final_decline = true }
}
