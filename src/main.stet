// The command that drives the library. Only this module reads files or the clock.
import cli
import io
import json
import system
import ./charge { Amount, Charge }
import ./input
import ./mandate { Mandate }
import ./report

// Replays a recurring payment mandate under a payments company's rules.
type Command =
  // approve (exit 0) or refuse (exit 1) a charge, in the currency's smallest unit
  | decide(rules: cli.File, mandate: cli.File, amount: Amount, DecideOptions)
  // show what supports each attempt, and exit with 1 if any broke the rules
  | replay(rules: cli.File, mandate: cli.File)

data DecideOptions {
  at: Moment?,    // when the charge would be made, such as 2027-02-01T09:00:00Z, if not now
  notice: Text?,  // the id of the notice that the charge is for, if one isn't to be chosen
}

Command is cli.Cli
DecideOptions is cli.Cli { at as "--at TIME", notice as "--notice ID" }

type BadInput { message: Text }

// It's all clear if the charge is approved, or if every attempt in the replay was lawful.
type Answer { json: Text, is_all_clear: Bool }

fn load(rules_file: cli.File, mandate_file: cli.File) -> Mandate fails BadInput {
  rules = input.read_rules(read(rules_file)) catch json.Error(e) {
    fail BadInput { message: "{rules_file.text()}: {e}" }
  }

  (terms, entries) = input.read_mandate(read(mandate_file)) catch json.Error(e) {
    fail BadInput { message: "{mandate_file.text()}: {e}" }
  }

  mandate.replay(rules, terms, entries) catch e {
    fail BadInput { message: "{mandate_file.text()}: history[{e.index}]: {e.problem.message}" }
  }
}

fn read(file: cli.File) -> List<u8> fails BadInput {
  io.read(file.path()) catch e { fail BadInput { message: "{e.unquoted()}" } }
}

fn answer(command: Command) -> Answer fails BadInput {
  claim if succeeds and command is :decide(_, _, amount, options) {
    any load returned loaded {
      any report.decision(_, asked) returned _ {
        asked.amount == amount
          and asked.at == (options.at else asked.at)
          and asked.notice == options.notice
          and result.is_all_clear == loaded.allows(asked)
      }
    }
  }

  claim if succeeds and command is :replay(_, _) {
    any load returned loaded { result.is_all_clear == report.is_all_lawful(loaded) }
  }

  match command {
    :decide(rules_file, mandate_file, amount, options) => {
      loaded = load(rules_file, mandate_file)
      at = options.at else Clock.now()
      charge = Charge { amount, at, notice: options.notice }
      decision = report.decision(loaded, charge) catch problem {
        fail BadInput { message: "can't decide a charge at {at}: {problem.message}" }
      }

      Answer { json: json.encode(decision), is_all_clear: decision.approved }
    }
    :replay(rules_file, mandate_file) => {
      statement = report.statement(load(rules_file, mandate_file))
      Answer { json: json.encode(statement), is_all_clear: statement.is_lawful() }
    }
  }
}

fn main() -> u8 {
  // A valid command line is answered. The exit code follows the answer, if that could be written.
  claim cli.read called and (cli.read failed _ or answer called)
  claim every answer returned found {
    result
      == if io.write_stdout returned _ {
        if found.is_all_clear { 0 } else { 1 }
      } else {
        3
      }
  }

  claim if answer failed _ { result == 2 }

  command = cli.read<Command>("mandate") catch e { return cli.report(e) }
  found = answer(command) catch e {
    return io.report(2, "mandate: {system.unquoted_line(e.message)}")
  }

  io.write_stdout("{json.pretty(found.json)}\n") catch e {
    return io.report(3, "mandate: the answer was lost: {e}")
  }

  if found.is_all_clear { 0 } else { 1 }
}
