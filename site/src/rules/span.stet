// A range of sizes that a batch is searched for in.

// Both ends are numbers of steps of the main flour.
pub data Span { low: Int, high: Int }

// Halves the span until its ends are next to each other. It only tries the sizes between them, so
// it's for the caller to know that `low` isn't enough and that `high` is.
pub inline fn Span.halved(self, is_enough: fn(Int) -> Bool) -> Span {
  require 0 <= @low < @high
  claim @low <= result.low and result.high == result.low + 1 and result.high <= @high
  claim result.low == @low or not is_enough(result.low)
  claim result.high == @high or is_enough(result.high)

  var low = @low, high = @high
  while high - low > 1 {
    invariant @low <= low < high <= @high
    invariant (low == @low or not is_enough(low)) and (high == @high or is_enough(high))

    middle = (low + high) / 2
    if is_enough(middle) { high = middle } else { low = middle }
  }

  Span { low, high }
}

test "halving finds the first size that's enough, and takes the ends on trust" {
  (least, found) = each((37, 37), (0, 1), (101, 100))
  expect Span { low: 0, high: 100 }.halved(steps => steps >= least)
    == Span { low: found - 1, high: found }
}
