// Builds a mandate from a whole history.
part of mandate

// `index` is the entry's position in the history as it was given.
pub data BadEntry { index: Size, problem: Problem }

// Records a whole history in order of time. Entries with the same time keep their order.
pub fn replay(rules: Rules, terms: Terms, entries: [Entry]) -> Mandate fails BadEntry {
  claim if succeeds { result.is_under(rules, terms) and result.follows_history() }

  // No entry is left out, repeated or moved.
  claim if succeeds { result.history == entries.sorted_by(entry => entry.at) }
  claim if succeeds { not result.has_missed_event }

  claim if succeeds and entries.any(entry => entry.event is :revoke) {
    result.permission.is_revoked
  }

  // Without a confirmation, no run of amendments gets above the limit that was signed.
  claim if succeeds and not entries.any(entry => entry.event is :confirm_amendment(_)) {
    result.permission.version.limit <= terms.limit
  }

  var mandate = Mandate(rules, terms)
  order = order_of(entries)
  for done, index in order {
    // Each entry so far has been recorded, and nothing else has.
    invariant mandate.history == order[..done].map(earlier => entries[earlier])

    mandate.record(entries[index]) catch problem { fail BadEntry { index, problem } }
  }

  mandate
}

// Returns the entries' positions, in the order in which they're recorded.
fn order_of(entries: [Entry]) -> List<Int> {
  claim every index in result { 0 <= index < entries.size }
  claim result.map(index => entries[index]) == entries.sorted_by(entry => entry.at)

  var order = List.filled_by(entries.size, index => index)
  order.sort_by(index => entries[index].at)

  // Sorting the positions gives a stable order of the entries, and there's only one such order.
  spec ordered = order.map(index => entries[index])
  prove every j in 0..order.size {
    every i in 0..j { order[i] < order[j] or ordered[i].at < ordered[j].at }
  }

  proof keeps_ties_by_indexes(ordered, entries, order, (a, b) => a.at < b.at)
  proof stable_sorts_agree(
    ordered,
    entries.sorted_by(entry => entry.at),
    entries,
    (a, b) => a.at < b.at,
  )
  order
}
