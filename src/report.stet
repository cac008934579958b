// The answers that the command prints, as JSON.
import json { Json }
import time
import ./charge { Amount, Charge, Refusal }
import ./mandate { Mandate, Verdict }
import ./permission { Amendment, Version }
import ./schedule { Cycle }

pub data Decision {
  approved: Bool,
  cycle: Cycle,
  version: Int,
  notice: Text?,
  refusals: List<Refusal>,
  earliest_retry: Retry?,
}

// The cycle and the notice show whether it's the same bill or a later one.
pub data Retry { at: Moment, cycle: Cycle, notice: Text? }

pub Decision is Json

pub fn decision(mandate: Mandate, charge: Charge) -> Decision {
  claim succeeds == mandate.can_decide(charge)
  claim if succeeds { result.approved == mandate.allows(charge) }
  claim if succeeds {
    Decision { cycle, version, notice, refusals, .. } = result
    mandate.decide(charge) == Verdict { cycle, version, notice, refusals }
  }

  // A refusal gives the first time that would be approved, with that time's own cycle and notice.
  claim if succeeds and result.earliest_retry is some(offer) {
    not result.approved and offer.at > charge.at and offer.is_lawful(mandate, charge)
  }

  claim every at: Moment {
    if succeeds and not result.approved and at >= charge.at and mandate.allows(charge.made_at(at)) {
      result.earliest_retry is some(offer) and offer.at <= at
    }
  }

  verdict = mandate.decide(charge)
  Decision {
    approved: verdict.is_approved(),
    cycle: verdict.cycle,
    version: verdict.version,
    notice: verdict.notice,
    refusals: verdict.refusals,
    earliest_retry: if verdict.is_approved() { none } else { retry(mandate, charge) },
  }
}

spec fn Retry.is_lawful(self, mandate: Mandate, refused: Charge) -> Bool {
  charge = refused.made_at(@at)
  mandate.allows(charge)
    and @cycle == mandate.cycle_of(charge)
    and @notice is some(id)
    and mandate.ledgers.get(@cycle) is some(ledger)
    and ledger.notices.get(id) is some(notice)
    and notice.supports(mandate.rules, charge, mandate.is_late(charge))
    and (refused.notice else id) == id
    and not mandate.is_charged(id)
}

fn retry(mandate: Mandate, charge: Charge) -> Retry? {
  at = try mandate.earliest_retry(charge)
  verdict = mandate.decide(charge.made_at(at))
  Retry { at, cycle: verdict.cycle, notice: verdict.notice }
}

pub data Statement {
  revoked: Bool,
  versions: List<Version>,
  unconfirmed_raise: Amendment?,
  cycles: List<CycleTotal>,
  attempts: List<AttemptLine>,
}

pub data CycleTotal { cycle: Cycle, first_day: time.Date?, collected: Int, unknown: Int }

pub data AttemptLine {
  id: Text,
  at: Moment,
  amount: Amount,
  outcome: Text,
  cycle: Cycle,
  version: Int,
  notice: Text?,
  violations: List<Refusal>,
}

pub Statement is Json

pub fn statement(mandate: Mandate) -> Statement {
  // Every attempt is listed, with all that it broke, however it ended.
  claim result.attempts.map(line => line.id) == mandate.verdicts.keys()
  claim every line in result.attempts {
    mandate.verdicts.get(line.id) == Verdict {
      cycle: line.cycle,
      version: line.version,
      notice: line.notice,
      refusals: line.violations,
    }
  }

  claim result.is_lawful() == is_all_lawful(mandate)

  permission = mandate.permission
  Statement {
    revoked: permission.is_revoked,
    versions: permission.earlier_versions + [permission.version],
    unconfirmed_raise: permission.unconfirmed_raise(),
    cycles: mandate.ledgers.keys().sorted().map(cycle => cycle_total(mandate, cycle)),
    attempts: mandate.verdicts.map((id, verdict) => attempt_line(mandate, id, verdict)),
  }
}

pub fn Statement.is_lawful(self) -> Bool { @attempts.all(line => line.violations.is_empty()) }

pub spec fn is_all_lawful(mandate: Mandate) -> Bool {
  every _, verdict in mandate.verdicts { verdict.refusals.is_empty() }
}

fn cycle_total(mandate: Mandate, cycle: Cycle) -> CycleTotal {
  ledger = mandate.ledgers[cycle]
  succeeded = ledger.attempts.values().filter(attempt => attempt.outcome is :succeeded)
  collected = succeeded.sum(attempt => attempt.charge.amount)
  first_day = mandate.schedule.first_day_of(cycle)
  CycleTotal { cycle, first_day, collected, unknown: ledger.committed - collected }
}

fn attempt_line(mandate: Mandate, id: Str, verdict: Verdict) -> AttemptLine {
  attempt = mandate.ledgers[verdict.cycle].attempts[id]
  AttemptLine {
    id,
    at: attempt.charge.at,
    amount: attempt.charge.amount,
    outcome: match attempt.outcome {
      :unknown => "unknown"
      :succeeded => "succeeded"
      :failed(_) => "failed"
    },
    cycle: verdict.cycle,
    version: verdict.version,
    notice: verdict.notice,
    violations: verdict.refusals,
  }
}
