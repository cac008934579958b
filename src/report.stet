// The answers that the command prints, as JSON.
import json { Json }
import ./charge { Charge, Refusal }
import ./mandate { Mandate }
import ./schedule { Cycle }

pub data Decision {
  approved: Bool,
  cycle: Cycle,
  version: Int,
  notice: Text?,
  refusals: List<Refusal>,
  earliest_retry: Retry?,
}

// The cycle and the notice show whether it's the same bill or a later one.
pub data Retry { at: Moment, cycle: Cycle, notice: Text? }

pub Decision is Json

pub fn decision(mandate: Mandate, charge: Charge) -> Decision {
  claim if succeeds { result.approved == mandate.allows(charge) }

  verdict = mandate.decide(charge)
  Decision {
    approved: verdict.is_approved(),
    cycle: verdict.cycle,
    version: verdict.version,
    notice: verdict.notice,
    refusals: verdict.refusals,
    earliest_retry: if verdict.is_approved() { none } else { retry(mandate, charge) },
  }
}

fn retry(mandate: Mandate, charge: Charge) -> Retry? {
  at = try mandate.earliest_retry(charge)
  verdict = mandate.decide(charge.made_at(at))
  Retry { at, cycle: verdict.cycle, notice: verdict.notice }
}
