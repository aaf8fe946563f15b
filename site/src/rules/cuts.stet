// What to cut from each load of the final mix, as soon as it's mixed.
import ./sheet { Sheet }
import ./units { Step }

// So many pieces of one product. A formula's only product has no name.
pub data Lot { name: Text, count: Size, each: Step }

// It has a lot for each product that's made, even if this load cuts none of that.
pub data Cut {
  lots: List<Lot>,
  // Whether a later load's pieces need some of what this one leaves.
  keeps_rest: Bool,
}

// All that's made, in the order that it's cut.
pub fn lots_made(sheet: Sheet) -> List<Lot> {
  if not sheet.formula.has_products() {
    return [Lot { name: "", count: sheet.pieces(), each: sheet.formula.piece_weight }]
  }

  sheet.portions().map(it => Lot { name: it.product.name, count: it.made(), each: it.product.each })
}

// `loads` are their weights in the bowl, and `to_divide` is what they all come to after its loss.
pub fn cut_loads(made: [Lot], loads: [Size], to_divide: Size) -> List<Cut> {
  require loads.sum() > 0

  dough = List.filled_by(loads.size + 1, mixed => on_bench(loads, mixed, to_divide))
  left = dough.map(it => it - weight_of(cut_between(made, 0, it)))
  List.filled_by(loads.size, load => Cut {
    lots: cut_between(made, dough[load], dough[load + 1]),
    keeps_rest: left[load + 1..].any(later => later < left[load + 1]),
  })
}

// What the first loads come to, once each has lost its part. It's rounded down to a milligram.
fn on_bench(loads: [Size], mixed: Size, to_divide: Size) -> Size {
  Size(i128(to_divide) * loads[..mixed].sum() / loads.sum())
}

// The pieces that `after` of dough makes, and that `before` didn't.
fn cut_between(made: [Lot], before: Size, after: Size) -> List<Lot> {
  List.filled_by(made.size, at => {
    Lot { ..made[at], count: count_from(after, made, at) - count_from(before, made, at) }
  })
}

// A product only gets the dough that's beyond all of those above it.
fn count_from(dough: Size, made: [Lot], at: Size) -> Size {
  min(made[at].count, max(0, dough - weight_of(made[..at])) / made[at].each)
}

fn weight_of(lots: [Lot]) -> Int { lots.sum(lot => lot.count * lot.each) }
