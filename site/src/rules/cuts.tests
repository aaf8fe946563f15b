import ./units { gram, max_weight }

// Each product is the number that's made and the weight of one.
fn cut(made: [(Int, Int)], loads: [Size], lost: Int = 0) -> List<Cut> {
  lots = made.map(((count, each)) => Lot { name: "", count, each })
  cut_loads(lots, loads, lost)
}

fn counts(cuts: [Cut]) -> List<List<Int>> { cuts.map(it => it.lots.map(lot => Int(lot.count))) }

test "what's left of one load is cut with the next, and is only kept if that's needed" {
  cuts = cut([(7, 100)], [170, 110, 130, 100, 200])
  expect counts(cuts) == [[1], [1], [2], [1], [2]]
  expect cuts.map(it => it.keeps_rest) == [true, true, false, false, false]
}

test "a product isn't started until the one above is finished, though it would fit" {
  expect counts(cut([(2, 600), (0, 70), (16, 50)], [1000, 1000])) == [[1, 0, 0], [1, 0, 16]]
}

test "each load loses its part by weight, and not an equal part" {
  expect counts(cut([(36, 10)], [100, 300], lost: 40)) == [[9], [27]]
  expect counts(cut([(35, 10)], [100, 300], lost: 41)) == [[8], [27]]
}

test "no more is cut than is made, however much is spare" {
  expect counts(cut([(3, 100)], [250, 250, 250])) == [[2], [1], [0]]
}

test "a piece may take several loads, and a load may be empty" {
  expect counts(cut([(1, 500)], [0, 200, 200, 200])) == [[0], [0], [0], [1]]
}

test "forty of the largest loads are cut without overflow" {
  cuts = cut([(20_000_000, gram)], List.filled(40, max_weight), lost: 20 * max_weight)
  expect counts(cuts) == List.filled(40, [500_000].list())
}

type Small = Int where 1 <= it <= 40
type Few = Int where 0 <= it <= 6
type Percent = Int where 0 <= it <= 50

test "it agrees with cutting one piece at a time" (
  made: List<(Few, Small)>,
  first: Small,
  later: List<Small>,
  loss: Percent,
) {
  loads = ([first] + later).map(it => Size(it))
  (all, lost) = (loads.sum(), loads.sum() * loss / 100)

  // The bench is counted in parts of `all`, so that nothing is rounded.
  var bench = 0, to_cut = made.map(it => Int(it.0)), expected = List<List<Int>>()
  for load in loads {
    bench += load * all - load * lost
    var pieces = List.filled(made.size, 0)
    while to_cut.find_where(count => count > 0) is some(at) and bench >= made[at].1 * all {
      bench -= made[at].1 * all
      to_cut[at] -= 1
      pieces[at] += 1
    }

    expected.push(pieces)
  }

  expect counts(cut(made.map(it => (Int(it.0), Int(it.1))), loads, lost: lost)) == expected
}

test "there's dough for every piece if she only keeps what she's told to" (
  made: List<(Few, Small)>,
  first: Small,
  later: List<Small>,
) {
  loads = ([first] + later).map(it => Size(it))
  var bench = 0
  for load, it in cut(made.map(it => (Int(it.0), Int(it.1))), loads) {
    bench += loads[load] - it.lots.sum(lot => lot.count * lot.each)
    expect bench >= 0
    if not it.keeps_rest { bench = 0 }
  }
}
