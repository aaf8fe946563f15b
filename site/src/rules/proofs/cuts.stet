part of cuts

// How many of a product this much dough makes, going down the list.
spec fn count_at(dough: Int, made: [Lot], at: Int) -> Int {
  require 0 <= at < made.size

  min(made[at].count, max(0, dough - lots_weight(made[..at])) / made[at].each)
}

// What the pieces that it makes of the first `count` products weigh.
spec fn weight_at(dough: Int, made: [Lot], count: Int) -> Int {
  require count <= made.size

  if count <= 0 { return 0 }
  weight_at(dough, made, count - 1) + count_at(dough, made, count - 1) * made[count - 1].each
}

spec fn is_cut_from(dough: Int, made: [Lot], cuts: [Cut]) -> Bool {
  weight_cut(cuts) == weight_at(dough, made, made.size)
    and every at in 0..made.size { count_cut(at, cuts) == count_at(dough, made, at) }
}

proof fn uses_up(dough: Size, made: [Lot], count: Size) {
  require count <= made.size
  claim 0 <= weight_at(dough, made, count) <= dough
  claim if lots_weight(made[..count]) <= dough {
    weight_at(dough, made, count) == lots_weight(made[..count])
      and every at in 0..count { count_at(dough, made, at) == made[at].count }
  } else {
    any at in 0..count { count_at(dough, made, at) < made[at].count }
  }

  claim every at in 0..count {
    if count_at(dough, made, at) < made[at].count and lots_weight(made[..at]) <= dough {
      weight_at(dough, made, count) + made[at].each > dough
    }
  }

  if count > 0 { uses_up(dough, made, count - 1) }
}

proof fn cuts_all_it_can(dough: Size, made: [Lot], cuts: [Cut]) {
  require is_cut_from(dough, made, cuts)
  claim weight_cut(cuts) <= dough and is_in_order(made, cuts)
  claim every at, lot in made {
    if is_next(at, made, cuts) { weight_cut(cuts) + lot.each > dough }
  }

  uses_up(dough, made, made.size)
  prove every at in 0..made.size {
    (lots_weight(made[..at]) <= dough)
      == every above in 0..at { count_at(dough, made, above) == made[above].count }
  } by {
    uses_up(dough, made, at)
  }
}
