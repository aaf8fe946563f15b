// Rounding to the steps of a scale, so that the parts still add up to the whole.
import ./specs/rounded { to_step }
import ./units { Step }

// Returns the nearest whole number of steps. A half goes up.
pub fn nearest(weight: Int, step: Step) -> Int {
  claim result % step == 0
  claim -step < 2 * (result - weight) <= step
  claim result == to_step(weight, step)

  (weight + step / 2).floor_div(step) * step
}

// Rounds each amount to whole steps. Rounding them one by one could make them add up to more or
// less than their rounded total, so this rounds the running total and takes the differences.
pub fn in_steps(amounts: [Int], step: Step) -> List<Int> {
  claim result.size == amounts.size
  claim result.sum() == nearest(amounts.sum(), step)
  claim every weight in result { weight % step == 0 }
  claim every i in 0..amounts.size { -step < result[i] - amounts[i] < step }
  claim every count in 0..=amounts.size {
    result[..count].sum() == to_step(amounts[..count].sum(), step)
  }

  var weights = List<Int>(), asked = 0, given = 0
  for at, amount in amounts {
    invariant asked == amounts[..at].sum() and given == weights.sum()
    invariant every count in 0..=at {
      weights[..count].sum() == to_step(amounts[..count].sum(), step)
    }

    asked += amount
    reached = nearest(asked, step)
    weights.push(reached - given)
    given = reached
  }

  weights
}

// Rounding alone never calls for a negative addition, and never adds what wasn't asked for.
pub proof fn rounding_does_no_harm(amounts: [Int], step: Step, i: Size) {
  require i < amounts.size
  claim if amounts[i] >= 0 { in_steps(amounts, step)[i] >= 0 }
  claim if amounts[i] % step == 0 { in_steps(amounts, step)[i] == amounts[i] }
}

expect [nearest(14, 10), nearest(15, 10), nearest(-15, 10), nearest(-16, 10)] == [10, 20, -10, -20]

test "two halves that would each round up still add up to their total" {
  expect in_steps([1500, 1500, 0], 1000) == [2000, 1000, 0]
}

test "a weight that is already in whole steps is left alone" {
  expect in_steps([2400, 5000, 2400], 1000) == [2000, 5000, 3000]
}
