import ./helpers { egg_row, saturday }
import ./sizing { size_batch }

fn made_from(dough: Size, order: [(Int, Int)]) -> List<Int> {
  products = order.map(((each, wanted)) => Product { id: 0, name: "", each, wanted })
  share_out(products, dough).map(it => it.made())
}

test "a small product uses what was too little for a larger one above it" {
  expect made_from(1000, [(600, 2), (50, 20)]) == [1, 8]
}

test "extra pieces are of the first product that's wanted, even while a larger one is short" {
  expect made_from(1000, [(10, 0), (80, 2), (550, 2)]) == [0, 5, 1]
}

test "no dough makes nothing" { expect made_from(0, [(80, 2), (35, 1)]) == [0, 0] }

test "what's over is spare when the order sets the batch, and is shared out when it doesn't" {
  (batch, made, spare) = each(
    (saturday().batch, [40, 3, 24], 900),
    (:scarce(egg_row, 900 * gram), [40, 1, 15], 2500),
    (:flour_in_total(3000 * gram), [55, 3, 24], 19_800),
  )
  sheet = size_batch(saturday(batch: batch), :one)
  expect sheet.portions().map(it => it.made()) == made.list()
  expect (sheet.pieces(), sheet.spare()) == (made.sum(), spare)
}

type Small = Int where 1 <= it <= 40
type Few = Int where 0 <= it <= 6

test "sharing out agrees with cutting one piece at a time" (order: List<(Small, Few)>, dough: u8) {
  var left = Int(dough), cut = List.filled(order.size, 0)
  for at, (each, wanted) in order {
    while cut[at] < wanted and left >= each {
      cut[at] += 1
      left -= each
    }
  }

  if order.find_where(it => it.1 > 0) is some(first) {
    while left >= order[first].0 {
      cut[first] += 1
      left -= order[first].0
    }
  }

  expect made_from(dough, order.map(it => (Int(it.0), Int(it.1)))) == cut
}
