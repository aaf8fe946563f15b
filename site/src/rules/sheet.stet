// A formula worked out for a given weight of flour. A sheet may have a negative addition in it, so
// that the page can show what is wrong. Only a Plan is fit to weigh from.
import ./formula { Formula, Ingredient, Scale, one_liquid_follows }
import ./order { Portion, share_out }
import ./row { Row }
import ./specs/batch_size { covers }
import ./specs/rounded { asked_of, early_weight, flour_weighed, kept_of, milligrams, own_asked }
import ./specs/rounded { settled_asked, starter_of, starter_part, water_weighed }
import ./unrounded { Unrounded }
import ./units { Weight, gram, pure, share_of, whole }

part proofs/sheet

pub type Sheet {
  pub readonly formula: Formula,
  // The weight of all the flour that the typed percentages were taken of.
  pub readonly basis: Weight,
  pub readonly rows: List<Row>,
}
  claim @rows.size == @formula.ingredients.size
  claim every at, row in @rows { row.ingredient == @formula.ingredients[at] }
  claim every row in @rows { row.stages.size == @formula.stages.size }
  // The stages before the final mix are weighed as they were typed, each to within a step.
  claim every row in @rows { has_stages_as_typed(row, @basis) }
  // What is kept back is in the starter's proportions, with each ingredient rounded up to a step.
  claim every row in @rows {
    keeps_its_part(row, starter_weight(@rows, @formula), @formula.kept_back)
  }

spec fn has_stages_as_typed(row: Row, basis: Weight) -> Bool {
  row.total - row.in_final() == early_weight(row.ingredient, row.scale, basis)
    and (if row.stages.size > 1 {
      row.stages[0] == starter_part(row.ingredient, row.scale, basis)
    })
    and every stage, amount in row.ingredient.early {
      (row.stages[stage] - milligrams(amount, basis)).abs() < row.step()
    }
}

spec fn starter_weight(rows: [Row], formula: Formula) -> Int {
  if formula.final_stage() > 0 { rows.sum(row => row.stages[0]) } else { 0 }
}

spec fn keeps_its_part(row: Row, starter: Int, kept_back: Weight) -> Bool {
  if starter <= 0 { return row.kept == 0 }
  (row.kept - row.step()) * starter < row.stages[0] * kept_back <= row.kept * starter
}

// A starter that isn't empty gives at least what is to be kept back. It gives less than a step more
// of each ingredient that is in it, and nothing of any other.
pub proof fn keeps_back_enough_and_little_more(sheet: Sheet) {
  require starter_weight(sheet.rows, sheet.formula) > 0

  spec kept = sheet.rows.sum(row => row.kept)
  spec steps = sheet.rows.sum(row => if row.stages[0] > 0 { row.step() } else { 0 })
  claim sheet.formula.kept_back <= kept <= sheet.formula.kept_back + steps
  claim every row in sheet.rows {
    if row.stages[0] == 0 or sheet.formula.kept_back == 0 { row.kept == 0 }
  }

  spec starter = starter_weight(sheet.rows, sheet.formula)
  parts_add_up(sheet.rows, starter, sheet.formula.kept_back)
}

// The main flour and the water are worked out last, from weights that are already rounded. So the
// flour stays at 100%, and the hydration holds when the eggs are rounded.
pub fn Sheet.at(formula: Formula, scale: Scale, basis: Weight) -> Sheet {
  claim result.formula == formula and result.basis == basis
  claim are_rows_of(result.rows, formula, scale)
  claim result.is_as_asked(scale)

  // All the flour, wherever it comes from, is what the percentages were taken of, to within a step.
  claim (result.rows.sum(row => row.flour) - basis * pure).abs()
    <= formula.ingredients[0].step(scale) * pure

  var rows = List<Row>()
  for ingredient in formula.ingredients {
    invariant every row in rows { row.kept == 0 and has_stages_as_typed(row, basis) }
    invariant every row in rows { row.asked == own_asked(row.ingredient, basis) }

    rows.push(row_for(ingredient, scale, basis, typed_total(ingredient, basis)))
  }

  proof own_rows_bring(rows[1..], formula.ingredients[1..], scale, basis)
  make_up_flour(edit rows, basis)
  prove rows.sum(row => row.water) == water_weighed(formula.ingredients[1..], scale, basis)
  prove every at, row in rows {
    row.ingredient.closing is :hydration(_) or row.asked == asked_of(formula, scale, at, basis)
  }

  prove are_rows_of(rows, formula, scale)
  proof one_liquid_follows(formula)
  make_up_water(edit rows, basis)
  prove every at, row in rows { row.asked == asked_of(formula, scale, at, basis) }
  if formula.final_stage() > 0 { build_extra_starter(edit rows, formula.kept_back) }
  prove are_rows_of(rows, formula, scale)
  Sheet { formula, basis, rows }
}

// Every row is on this scale, and has the total that the formula asks for.
pub spec fn Sheet.is_as_asked(self, scale: Scale) -> Bool {
  every at, row in @rows {
    row.scale == scale and row.asked == asked_of(@formula, scale, at, @basis)
  }
}

// The same, apart from the rows that are left out of the final mix.
pub spec fn Sheet.is_worked_out(self, scale: Scale, unrounded: Unrounded) -> Bool {
  every at, row in @rows {
    row.scale == scale and row.asked == settled_asked(@formula, scale, unrounded, at, @basis)
  }
}

spec fn are_rows_of(rows: [Row], formula: Formula, scale: Scale) -> Bool {
  rows.size == formula.ingredients.size and every i, row in rows {
    row.ingredient == formula.ingredients[i] and row.scale == scale
  }
}

fn row_for(ingredient: Ingredient, scale: Scale, basis: Weight, total: Int) -> Row {
  claim result.ingredient == ingredient and result.scale == scale and result.asked == total
  claim result.kept == 0 and has_stages_as_typed(result, basis)

  Row(ingredient, scale, ingredient.early.map(amount => amount.weight_at(basis)), total)
}

spec fn is_redone(row: Row, before: Row, basis: Weight) -> Bool {
  (row.ingredient, row.scale, row.kept) == (before.ingredient, before.scale, 0)
    and has_stages_as_typed(row, basis)
}

fn make_up_flour(edit rows: List<Row>, basis: Weight) {
  require rows.size > 0 and rows[0].ingredient.kind == :flour
  claim (rows.sum(row => row.flour) - basis * pure).abs() <= rows[0].step() * pure
  claim rows == (old rows).with_item_at(0, rows[0]) and is_redone(rows[0], old rows[0], basis)
  claim rows[0].asked == (basis * pure - old rows[1..].sum(row => row.flour)).floor_div(pure)

  lacking = basis * pure - rows[1..].sum(row => row.flour)
  rows[0] = row_for(rows[0].ingredient, rows[0].scale, basis, lacking.floor_div(pure))
}

fn make_up_water(edit rows: List<Row>, basis: Weight) {
  proved require every row in rows {
    row.ingredient.is_liquid() or row.ingredient.closing is not :hydration(_)
  }

  proved require every at, row in rows {
    every other in 0..at {
      row.ingredient.closing is not :hydration(_)
        or rows[other].ingredient.closing is not :hydration(_)
    }
  }

  claim rows.size == old rows.size and rows.sum(row => row.flour) == old rows.sum(row => row.flour)
  claim every at, before in old rows {
    if before.ingredient.closing is :hydration(hydration) {
      lacking = milligrams(:share(hydration), basis) * pure - old rows.sum(row => row.water)
      is_redone(rows[at], before, basis)
        and rows[at].asked == lacking.floor_div(before.ingredient.water)
    } else {
      rows[at] == before
    }
  }

  at = rows.find_where(row => row.ingredient.closing is :hydration(_)) else return
  liquid = rows[at].ingredient
  :hydration(hydration) = liquid.closing else return

  lacking = share_of(basis, hydration) * pure - rows.sum(row => row.water)
  rows[at] = row_for(liquid, rows[at].scale, basis, lacking.floor_div(liquid.water))
}

// A liquid that follows the hydration is nothing until the other water is known.
pub fn typed_total(ingredient: Ingredient, basis: Weight) -> Int {
  claim result == own_asked(ingredient, basis)

  match ingredient.closing {
    :total(amount) => amount.weight_at(basis)
    :final(amount) => amount.weight_at(basis) + ingredient.early.sum(it => it.weight_at(basis))
    :hydration(_) => 0
  }
}

// What is kept back never reaches the dough, so it is built on top, in the starter's proportions.
fn build_extra_starter(edit rows: List<Row>, kept_back: Weight) {
  proved require every row in rows { row.kept == 0 }
  claim every row in rows { keeps_its_part(row, rows.sum(it => it.stages[0]), kept_back) }
  claim rows.sum(row => row.flour) == old rows.sum(row => row.flour)
  claim rows.size == old rows.size and every at, row in rows { row.has_dough_of(old rows[at]) }

  starter = rows.sum(row => row.stages[0])
  if starter <= 0 { return }

  for at in 0..rows.size {
    invariant rows.sum(row => row.stages[0]) == starter
    invariant every done in 0..at { keeps_its_part(rows[done], starter, kept_back) }

    keep_part(edit rows[at], starter, kept_back)
  }
}

fn keep_part(edit row: Row, starter: Int, kept_back: Weight) {
  require starter > 0
  claim keeps_its_part(row, starter, kept_back)

  part = Size((i128(row.stages[0]) * kept_back + starter - 1) / starter)
  row.keep(part)
  prove (row.kept - row.step()) * starter <= (part - 1) * starter
}

// Rounding can leave the final mix with less than none of something, or with a little flour where
// the typed figures leave none. In those rows, and in no others, the final mix adds nothing.
pub fn Sheet.settled(self, unrounded: Unrounded) -> Sheet {
  require unrounded.is_negative.size == @rows.size
  claim result.formula == @formula and result.basis == @basis and result.is_settled(unrounded)
  claim every at, row in @rows {
    if @adds_none(at, unrounded) {
      result.rows[at].is_without_final(row)
    } else {
      result.rows[at] == row
    }
  }

  claim if @is_as_asked(@rows[0].scale) { result.is_worked_out(@rows[0].scale, unrounded) }

  var rows = @rows
  for at in 0..rows.size {
    invariant rows.size == @rows.size
      and every later in at..rows.size { rows[later] == @rows[later] }
    invariant every done in 0..at { @settles_to(rows[done], done, unrounded) }

    if @adds_none(at, unrounded) { rows[at].leave_out_of_final() }
  }

  prove every at, row in rows { @is_sound_as(row, at, unrounded) } by {
    settles_soundly(self, row, at, unrounded)
  }

  proof keeps_its_starter(@rows, rows, @formula)
  Sheet { ..self, rows }
}

fn Sheet.adds_none(self, row: Size, unrounded: Unrounded) -> Bool {
  (row == 0 and @takes_no_flour(unrounded))
    or (@rows[row].in_final() < 0 and not unrounded.is_negative[row])
}

// Flour that was typed in grams can't grow, so the final mix may be all that can fill the pieces.
fn Sheet.takes_no_flour(self, unrounded: Unrounded) -> Bool {
  unrounded.leaves_no_flour and not (unrounded.rests_on_weights and @formula.has_fixed_pieces())
}

// Rounding hasn't made any addition negative, or put flour in a final mix that takes none.
pub spec fn Sheet.is_settled(self, unrounded: Unrounded) -> Bool {
  (if @takes_no_flour(unrounded) { @rows[0].in_final() == 0 }) and every at, row in @rows {
    unrounded.is_negative[at] or every weight in row.stages { weight >= 0 }
  }
}

// A weight of dough, and the flour and the water in it. Those two are in micrograms.
pub data Dough { weight: Int, flour: Int, water: Int }

// The whole dough, from each ingredient's total.
pub fn Sheet.dough(self) -> Dough {
  Dough {
    weight: @rows.sum(row => row.total),
    flour: @rows.sum(row => row.flour),
    water: @rows.sum(row => row.water),
  }
}

// The first ingredient that some stage would have to take away.
pub fn Sheet.negative_row(self) -> Size? {
  @rows.find_where(row => row.stages.any(weight => weight < 0))
}

pub fn Sheet.kept_back(self) -> Int { @rows.sum(row => row.kept) }

// All that comes out of the store.
pub fn Sheet.to_weigh(self) -> Int { @dough().weight + @kept_back() }

// The loss is rounded up to a gram, so that the page's account of the dough adds up as it's shown.
pub fn after_loss(dough: Int, formula: Formula) -> Int {
  max(0, dough - (dough * formula.bowl_loss).ceil_div(whole).round_up(gram))
}

pub fn Sheet.lost_in_bowl(self) -> Int { @dough().weight - @to_divide() }

// The dough that reaches the bench.
pub fn Sheet.to_divide(self) -> Int {
  spec dough = @rows.sum(row => row.total)
  claim result == max(0, dough - (dough * @formula.bowl_loss).ceil_div(whole).ceil_div(gram) * gram)

  after_loss(@dough().weight, @formula)
}

// What's made of each product, even if there's only one. Rounding may leave dough for more pieces
// than were fixed, and that counts as spare.
pub fn Sheet.portions(self) -> List<Portion> {
  share_out(@formula.all_products(), @to_divide(), makes_extra: not @formula.has_fixed_pieces())
}

pub fn Sheet.pieces(self) -> Int {
  claim if @formula.batch is :pieces(count) {
    (result == count) == covers(@rows.sum(row => row.total), @formula)
  }

  @portions().sum(it => it.made())
}

// Whether there's dough for all that's ordered.
pub fn Sheet.makes_order(self) -> Bool {
  claim if @formula.has_fixed_pieces() or @formula.has_products() {
    result == covers(@rows.sum(row => row.total), @formula)
  }

  @to_divide() >= @formula.ordered_weight()
}

pub fn Sheet.spare(self) -> Int { @to_divide() - @portions().sum(it => it.weight()) }

// The pieces of each product, the bowl's loss and the spare are all of the dough, and no more.
pub proof fn products_account_for_the_dough(sheet: Sheet) {
  spec dough = sheet.rows.sum(row => row.total)

  require dough >= 0

  spec in_pieces = sheet.portions().sum(it => (it.filled + it.extra) * it.product.each)
  claim if sheet.spare() returns spare {
    in_pieces + sheet.lost_in_bowl() + spare == dough and spare >= 0
  }

  claim sheet.lost_in_bowl()
    == min(dough, (dough * sheet.formula.bowl_loss).ceil_div(whole).ceil_div(gram) * gram)
}
