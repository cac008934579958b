// The customer's bank account, since they last gave new details.

pub type Account {
  // The ids of the attempts that were made on it.
  pub readonly attempts: Set<Text> = Set(),
  pub readonly has_final_decline: Bool = false,
  // The id of every update so far, including those that gave earlier details.
  pub readonly update_ids: Set<Text> = Set(),
}

pub fn Account.new() -> Account { Account {} }

pub fn Account.add_attempt(edit self, id: Str) { @attempts.add(id) }

// Does nothing if the attempt was made on an earlier account.
pub fn Account.decline_finally(edit self, attempt: Str) {
  if @attempts.has(attempt) { @has_final_decline = true }
}

// Starts afresh with new details, unless the update repeats an earlier one's id. Without an id, a
// copy can't be told from new details.
pub fn Account.update(edit self, id: Text?) {
  if id is some(known) {
    if @update_ids.has(known) { return }
    @update_ids.add(known)
  }

  @attempts = Set()
  @has_final_decline = false
}
