import cli
import io
import runtime
import system
import ./advice { Trial }
import ./plan_file
import ./report
import ./simulation { Detail }
import ./units

// Simulates a satellite's data stores and ground contacts, and reports what would be lost. It exits
// with 0 if nothing is, and with 1 if something is.
data Options {
  plan: cli.FileOrDash,  // the stores, observations and contacts, or - for standard input
  quick: Bool,  // move only the pointers, which gives the same report without the stores' memory
  no_advice: Bool,  // don't search for a better division of the memory
}

Options is cli.Cli { plan as "PLAN" }

const nothing_lost: u8 = 0
const data_lost: u8 = 1
const bad_input: u8 = 2
const report_lost: u8 = 3

fn refuse(message: Str) -> u8 {
  io.report(bad_input, "recorder: {system.unquoted_line(message)}")
}

// Writes the text out now, and fails if any of it is lost.
fn print(text: Str) {
  Console.print(text.trim_end())
  if Stdout.flush() is :failed(reason) { fail reason }
}

fn computer_has_room_for(bytes: Int) -> Bool {
  Size.of(bytes) is some(size) and runtime.reserve(size) is not none
}

fn main() -> u8 {
  // The exit code only gives a verdict on the plan if all that was printed has been written.
  claim if (result == nothing_lost or result == data_lost) and report.outcome_text called {
    after Console.print(_) returned _ { Stdout.flush returned :done }
  }

  options = cli.read<Options>("recorder") catch e { return cli.report(e) }
  text = io.reader_or_stdin(options.plan.path()).read_all() catch e { return refuse("{e}") }
  plan = plan_file.parse(text) catch mistake {
    line = mistake.line else return refuse(mistake.message)
    return refuse("line {line}: {mistake.message}")
  }

  detail: Detail = if options.quick { :pointers } else { :packets }
  if detail is :packets and not computer_has_room_for(plan.ring_bytes()) {
    needed = units.rough_size(plan.ring_bytes())
    return refuse("this computer has no room for {needed} of stores, so use --quick")
  }

  outcome = simulation.run(plan, plan.sizes, detail)
  {
    print(report.outcome_text(plan, outcome))  // This doesn't wait for the search.
    if not options.no_advice {
      current = Trial.of(plan, plan.sizes, outcome)
      print("\n{report.advice_text(plan, current, advice.suggest(plan, current))}")
    }
  } catch reason {
    return io.report(report_lost, "recorder: couldn't write the report: {reason}")
  }

  if outcome.lost_bytes() == 0 { nothing_lost } else { data_lost }
}
