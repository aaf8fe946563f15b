// What to cut from each load of the final mix, as soon as it's mixed.
import ./sheet { Sheet }
import ./units { Step }

part proofs/cuts

// So many pieces of one product. A formula's only product has no name.
pub data Lot { name: Text, count: Size, each: Step }

// It has a lot for each product that's made, even if this load cuts none of that.
pub data Cut {
  lots: List<Lot>,
  // Whether a later load's pieces need some of what this one leaves.
  keeps_rest: Bool,
}

// All that's made, in the order that it's cut.
pub fn lots_made(sheet: Sheet) -> List<Lot> {
  claim lots_weight(result) <= sheet.to_divide()

  portions = sheet.portions()
  prove portions.sum(it => (it.filled + it.extra) * it.product.each) <= sheet.to_divide()
  var lots = List<Lot>()
  for at, portion in portions {
    invariant lots_weight(lots)
      == portions[..at].sum(it => (it.filled + it.extra) * it.product.each)

    lots.push(Lot { name: portion.product.name, count: portion.made(), each: portion.product.each })
  }

  lots
}

// `loads` are their weights in the bowl, and `lost` is what the bowl keeps of them all.
pub fn cut_loads(made: [Lot], loads: [Size], lost: Size) -> List<Cut> {
  require 0 < loads.sum() and lost <= loads.sum()
  claim result.size == loads.size and every cut in result { are_of(made, cut.lots) }

  // No more is ever cut than has been mixed by then, after its part of the loss.
  claim every mixed in 0..=loads.size {
    is_covered(weight_cut(result[..mixed]), loads[..mixed].sum(), loads.sum(), lost)
  }

  // Until a product is finished, none below it is started.
  claim every mixed in 0..=loads.size { is_in_order(made, result[..mixed]) }

  // Each load stops only where there isn't dough for the next piece.
  claim every mixed in 0..=loads.size {
    every at, lot in made {
      if is_next(at, made, result[..mixed]) {
        not is_covered(
          weight_cut(result[..mixed]) + lot.each,
          loads[..mixed].sum(),
          loads.sum(),
          lost,
        )
      }
    }
  }

  // If there's dough for all that's made, then dividing it into loads costs no piece.
  claim if lots_weight(made) <= loads.sum() - lost {
    every at, lot in made { count_cut(at, result) == lot.count }
  }

  dough = List.filled_by(loads.size + 1, mixed => on_bench(loads, mixed, lost))
  left = dough.map(it => it - weight_of(cut_between(made, 0, it)))
  var cuts = List<Cut>()
  proof uses_up(0, made, made.size)
  for load in 0..loads.size {
    invariant cuts.size == load and every cut in cuts { are_of(made, cut.lots) }
    invariant every mixed in 0..=load { is_cut_from(dough[mixed], made, cuts[..mixed]) }

    lots = cut_between(made, dough[load], dough[load + 1])
    cuts.push(Cut { lots, keeps_rest: left[load + 1..].any(later => later < left[load + 1]) })
  }

  // The first loads together cut just what their dough would make as one.
  proof uses_up(dough[loads.size], made, made.size)
  prove every mixed in 0..=loads.size {
    weight_cut(cuts[..mixed]) <= dough[mixed]
      and is_in_order(made, cuts[..mixed])
      and every at, lot in made {
        if is_next(at, made, cuts[..mixed]) { weight_cut(cuts[..mixed]) + lot.each > dough[mixed] }
      }
  } by {
    cuts_all_it_can(dough[mixed], made, cuts[..mixed])
  }

  cuts
}

// `mixed` of `all` the dough gives this weight, once it has lost its part of what's `lost`.
pub spec fn is_covered(weight: Int, mixed: Int, all: Int, lost: Int) -> Bool {
  weight <= 0 or (weight <= mixed and weight * all <= mixed * (all - lost))
}

spec fn are_of(made: [Lot], lots: [Lot]) -> Bool {
  lots.size == made.size
    and every at, lot in lots { (lot.name, lot.each) == (made[at].name, made[at].each) }
}

spec fn is_in_order(made: [Lot], cuts: [Cut]) -> Bool {
  every at, lot in made {
    count_cut(at, cuts) <= lot.count and every above in 0..at {
      count_cut(at, cuts) == 0 or count_cut(above, cuts) == made[above].count
    }
  }
}

// This is the first product that isn't finished.
spec fn is_next(at: Size, made: [Lot], cuts: [Cut]) -> Bool {
  require at < made.size

  count_cut(at, cuts) < made[at].count
    and every above in 0..at { count_cut(above, cuts) == made[above].count }
}

spec fn count_cut(at: Int, cuts: [Cut]) -> Int { cuts.sum(cut => cut.lots.get(at)?.count else 0) }

pub spec fn weight_cut(cuts: [Cut]) -> Int { cuts.sum(cut => lots_weight(cut.lots)) }

pub spec fn lots_weight(lots: [Lot]) -> Int { lots.sum(lot => lot.count * lot.each) }

// What the first loads come to, once each has lost its part. It's rounded down to a milligram.
fn on_bench(loads: [Size], mixed: Size, lost: Size) -> Size {
  require 0 < loads.sum() and lost <= loads.sum()
  claim every weight: Int {
    is_covered(weight, loads[..mixed].sum(), loads.sum(), lost) == (weight <= result)
  }

  Size(i128(loads[..mixed].sum()) * (loads.sum() - lost) / loads.sum())
}

// The pieces that `after` of dough makes, and that `before` didn't.
fn cut_between(made: [Lot], before: Size, after: Size) -> List<Lot> {
  claim are_of(made, result)
  claim every at, lot in result {
    lot.count == count_at(after, made, at) - count_at(before, made, at)
  }

  claim lots_weight(result)
    == weight_at(after, made, made.size) - weight_at(before, made, made.size)

  var lots = List<Lot>()
  for at, lot in made {
    lots.push(Lot { ..lot, count: count_from(after, made, at) - count_from(before, made, at) })
  }

  lots
}

// A product only gets the dough that's beyond all of those above it.
fn count_from(dough: Size, made: [Lot], at: Size) -> Size {
  claim result == count_at(dough, made, at)

  min(made[at].count, max(0, dough - weight_of(made[..at])) / made[at].each)
}

fn weight_of(lots: [Lot]) -> Int { lots.sum(lot => lot.count * lot.each) }
