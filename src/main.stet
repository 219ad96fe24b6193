// The command, which runs a script on a simulated group, or makes one up.
import cli
import io
import system
import ./audit { Audit }
import ./chaos
import ./history { Outcome }
import ./simulation
import ./syntax
import ./transcript

// Simulates a group whose members flush their unfinished messages before each view change.
type Command =
  | run(Run)            // run a script, and print each member's deliveries view by view
  | generate(Generate)  // print a random script, with crashes, joins and network faults

data Run {
  script: cli.File?,
  seed: u64 = 1,  // chooses the network's delays and losses
  log: Bool,      // print the log of writes in place of the transcript
  retry: Bool,    // have a node that was left out multicast again what it lost
}

data Generate {
  seed: u64 = 1,                   // chooses the script
  members: chaos.MemberCount = 5,  // the size of the first view
  incidents: u32 = 4,              // how many things go wrong or change
  writes: Bool,                    // turn half of the sends into writes
}

Command is cli.Cli
Run is cli.Cli { script as "SCRIPT" }

const rule_broken: u8 = 1
const bad_input: u8 = 2
const output_lost: u8 = 3

fn complain(exit_code: u8, message: Str) -> u8 {
  io.report(exit_code, "flush: {system.unquoted_line(message)}")
}

// Returns `exit_code` if all of the text was written.
fn print(text: Str, exit_code: u8 = 0) -> u8 {
  io.with_stdout(add => add(text)) catch e {
    return complain(output_lost, "the output is incomplete: {e.text()}")
  }

  exit_code
}

fn run(options: Run) -> u8 {
  input = io.reader_or_stdin(options.script?.path()).read_all() catch e {
    return complain(bad_input, "{e}")
  }

  text = input.utf8() else return complain(bad_input, "the script isn't UTF-8")
  script = syntax.parse(text) catch e {
    return complain(bad_input, "line {e.line_number}: {e.message}")
  }

  report(simulation.run(script, options.seed, options.retry), options.log)
}

fn generate(options: Generate) -> u8 {
  var script = chaos.script(options.seed, options.members, options.incidents)
  if options.writes { script = chaos.with_writes(script, options.seed) }
  print(syntax.format(script))
}

// The exit code is the audit's verdict, unless output was lost.
spec fn is_verdict(exit_code: u8, audit: Audit) -> Bool {
  exit_code == 3 or exit_code == if audit.violations.is_empty() { 0 } else { 1 }
}

fn report(outcome: Outcome, is_log: Bool = false) -> u8 {
  claim is_verdict(result, Audit(outcome.histories))

  audit = Audit(outcome.histories)
  print(
    if is_log { transcript.format_log(outcome, audit) } else { transcript.format(outcome, audit) },
    if audit.violations.is_empty() { 0 } else { rule_broken },
  )
}

fn main() -> u8 {
  // No script can make a sound group break a rule, so no test of main gets to this case.
  claim every simulation.run(_, _, _) returned outcome {
    is_verdict(result, Audit(outcome.histories))
  }

  command = cli.read<Command>("flush") catch e { return cli.report(e) }
  match command {
    :run(options) => run(options)
    :generate(options) => generate(options)
  }
}
