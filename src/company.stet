// The rules that a payments company sets for all of its mandates.

pub type Span = Duration where it >= 0s
pub type Threshold = Int where it >= 0

pub data Rules {
  // How long before a charge its notice has to be sent.
  notice_period: Span,
  // How long after it's due a notice lapses. With none, it lasts to the end of its cycle.
  notice_valid_for: Span? = none,
  // The customer has to confirm each charge that's larger than this.
  confirm_above: Threshold? = none,
  // How long to wait after the first failure, the second, and so on. Each allows one retry.
  retry_waits: List<Span> = [],
  // The decline codes after which nothing more is tried in that cycle, or with a retry window, on
  // that account.
  final_declines: List<Text> = [],
  // How long a bill may be retried after its first failure. With one, retries go by bill and not
  // by cycle, and each charge has to name its notice, and belongs to that notice's cycle.
  retry_window: Span? = none,
}

pub fn Rules.is_final(self, code: Text?) -> Bool {
  code is some(known) and @final_declines.has(known)
}
