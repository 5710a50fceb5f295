// A plan that has been read and run with its own sizes, which is where tests of the advice start.
import ./advice { Trial }
import ./plan { Plan }
import ./plan_file
import ./simulation { Detail, Outcome }

pub data Baseline { plan: Plan, outcome: Outcome, current: Trial }

pub fn Baseline.of(text: Str, detail: Detail = :pointers) -> Baseline {
  plan = plan_file.parse(text)
  outcome = simulation.run(plan, plan.sizes, detail)
  current = Trial.of(plan, plan.sizes, outcome)
  Baseline { plan, outcome, current }
}
