// The answers that the command prints, as JSON.
import json { Json }
import time
import ./charge { Amount, Charge, Refusal }
import ./mandate { Mandate, Verdict }
import ./permission { Amendment, Version }
import ./schedule { Cycle }

pub data Decision {
  approved: Bool,
  cycle: Cycle,
  version: Int,
  notice: Text?,
  refusals: List<Refusal>,
  earliest_retry: Retry?,
}

// The cycle and the notice show whether it's the same bill or a later one.
pub data Retry { at: Moment, cycle: Cycle, notice: Text? }

pub Decision is Json

pub fn decision(mandate: Mandate, charge: Charge) -> Decision {
  claim if succeeds { result.approved == mandate.allows(charge) }

  verdict = mandate.decide(charge)
  Decision {
    approved: verdict.is_approved(),
    cycle: verdict.cycle,
    version: verdict.version,
    notice: verdict.notice,
    refusals: verdict.refusals,
    earliest_retry: if verdict.is_approved() { none } else { retry(mandate, charge) },
  }
}

fn retry(mandate: Mandate, charge: Charge) -> Retry? {
  at = try mandate.earliest_retry(charge)
  verdict = mandate.decide(charge.made_at(at))
  Retry { at, cycle: verdict.cycle, notice: verdict.notice }
}

pub data Statement {
  revoked: Bool,
  versions: List<Version>,
  unconfirmed_raise: Amendment?,
  cycles: List<CycleTotal>,
  attempts: List<AttemptLine>,
}

pub data CycleTotal { cycle: Cycle, first_day: time.Date?, collected: Int, unknown: Int }

pub data AttemptLine {
  id: Text,
  at: Moment,
  amount: Amount,
  outcome: Text,
  cycle: Cycle,
  version: Int,
  notice: Text?,
  violations: List<Refusal>,
}

pub Statement is Json

pub fn statement(mandate: Mandate) -> Statement {
  permission = mandate.permission
  Statement {
    revoked: permission.is_revoked,
    versions: permission.earlier_versions + [permission.version],
    unconfirmed_raise: permission.unconfirmed_raise,
    cycles: mandate.ledgers.keys().sorted().map(cycle => cycle_total(mandate, cycle)),
    attempts: mandate.verdicts.map((id, verdict) => attempt_line(mandate, id, verdict)),
  }
}

pub fn Statement.is_lawful(self) -> Bool { @attempts.all(line => line.violations.is_empty()) }

fn cycle_total(mandate: Mandate, cycle: Cycle) -> CycleTotal {
  ledger = mandate.ledgers[cycle]
  succeeded = ledger.attempts.values().filter(attempt => attempt.outcome is :succeeded)
  collected = succeeded.sum(attempt => attempt.charge.amount)
  first_day = mandate.schedule.first_day_of(cycle)
  CycleTotal { cycle, first_day, collected, unknown: ledger.committed - collected }
}

fn attempt_line(mandate: Mandate, id: Str, verdict: Verdict) -> AttemptLine {
  attempt = mandate.ledgers[verdict.cycle].attempts[id]
  AttemptLine {
    id,
    at: attempt.charge.at,
    amount: attempt.charge.amount,
    outcome: match attempt.outcome {
      :unknown => "unknown"
      :succeeded => "succeeded"
      :failed(_) => "failed"
    },
    cycle: verdict.cycle,
    version: verdict.version,
    notice: verdict.notice,
    violations: verdict.refusals,
  }
}
