// Decides what to do with a run, from the bounds on its overcharges.
import ./bounds { Range }
import ./distributions { Tail }
import ./plan { Confidence, Positive, Tolerance }

pub table Verdict | label: Str        | exit_code: u8 {
  accept          | "ACCEPT"          | 0
  reject          | "REJECT"          | 1
  sample_more     | "SAMPLE MORE"     | 3
  finish_checking | "FINISH CHECKING" | 4
}

pub fn decide(overcharges: Range, tolerance: Tolerance, is_all_checked: Bool) -> Verdict {
  if overcharges.low > tolerance.units { return :reject }
  if not is_all_checked { return :finish_checking }
  if overcharges.high <= tolerance.units { :accept } else { :sample_more }
}

// Every round is another chance of a wrong verdict, so the rounds share the risk. They get 1/2,
// 1/6, 1/12 and so on of it, which never add up to more than the whole.
pub fn risk_for_round(confidence: Confidence, round: Positive) -> Tail {
  F64(10_000 - confidence.units) / 10_000 / (F64(round) * (F64(round) + 1))
}

test "overcharges that equal the tolerance are acceptable" {
  expect decide(Range { low: 0, high: 500 }, 5, true) == :accept
  expect decide(Range { low: 500, high: 501 }, 5, true) == :sample_more
  expect decide(Range { low: 501, high: 900 }, 5, each(true, false)) == :reject
  expect decide(Range { low: 0, high: each(0, 900) }, 5, false) == :finish_checking
}

test "the rounds' risks add up to no more than the confidence leaves" {
  expect risk_for_round(95, 1) == 0.025
  var total = 0.0
  for round in 1..=1000 { total += risk_for_round(95, round) }
  expect 0.0499 < total < 0.05
}
