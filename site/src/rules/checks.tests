// Checks a formula's outcome against the brief. The checks do their own sums, in floating point,
// and share no arithmetic with the rules.
import ./all_of_it { follow_totals }
import ./cards { Card, cards_for }
import ./causes { cause_of, rounded_away }
import ./changes { make }
import ./entries { fix_batch, typed_hydration, typed_in }
import ./evenness { check_evenness }
import ./formula { Formula, Ingredient, Scale }
import ./helpers { column_of }
import ./layers { layers_of }
import ./model { final_of, flour_for_batch, left_for_final, room_in }
import ./outcome { work_out }
import ./plan { Plan }
import ./sheet { Sheet }
import ./shortfall { need_of }
import ./units { Content, Weight, gram }
import ./unrounded { Unrounded }

// Everything that has to hold of any formula, whether it's accepted or not.
pub fn check(formula: Formula, scale: Scale) {
  check_unrounded(formula)
  outcome = work_out(formula, scale)
  if outcome is :refused(_, :negative(row) | :negative_unrounded(row)) {
    expect room_in(formula, row) < -1e-13
  }

  :ready(plan) = outcome else {
    expect cause_of(formula, outcome) is some(cause) and not cause.detail.is_blank()
    return
  }

  check_nothing_is_short(plan.sheet)
  check_cells(plan.sheet)
  check_rounded_away(plan.sheet)
  check_hydration(plan.sheet)
  check_cards(plan)
  if formula.has_products() { check_order(plan.sheet, scale) }
  for layer in layers_of(plan) { expect layer.bands.sum(band => band.weight) == layer.weight }
}

// The three things that must hold of several products.
fn check_order(sheet: Sheet, scale: Scale) {
  (formula, made) = (sheet.formula, sheet.portions().map(it => it.made()))
  var left = sheet.rows.sum(row => row.stages.sum()) - sheet.lost_in_bowl(), cut = 0
  var is_short = false
  for at, product in formula.products {
    cut += made[at] * product.each
    left -= min(made[at], product.wanted) * product.each
    if made[at] < product.wanted {
      is_short = true
      expect left < product.each
    }
  }

  expect cut + sheet.lost_in_bowl() + sheet.spare() == sheet.rows.sum(row => row.stages.sum())
  expect sheet.spare() >= 0 and sheet.pieces() == made.sum()
  if formula.batch == :order { expect made == formula.products.map(it => Int(it.wanted)) }

  :scarce(row, on_hand) = formula.batch else return
  expect sheet.rows[row].stages.sum() + sheet.rows[row].kept <= on_hand
  if work_out(Formula { ..formula, batch: :order }, scale) is :ready(own) {
    expect own.sheet.rows[row].to_weigh() > on_hand or not is_short
  }

  need = need_of(formula, scale, work_out(formula, scale))
  expect (need is not none) == is_short
  if not is_short { return }

  // The amount is what the order's own batch would weigh, and typing it leaves nothing short.
  var ended = copy formula, typed = copy formula
  make(edit ended, :release, scale)
  usual = if work_out(ended, scale) is :ready(own) { own.sheet.rows[row].to_weigh() } else { -1 }
  some(:takes(weight, _)) = need else {
    expect Weight.of(usual) is none
    return
  }

  // While typed weights stay as they are it may be short with that much, and then it's a step more.
  step = sheet.rows[row].step()
  expect weight == max(usual, on_hand / step * step + step) or usual < 0
  fix_batch(edit typed, :scarce(row, weight), sheet)
  follow_totals(edit typed, scale)
  expect work_out(typed, scale) is :ready(plan) and plan.sheet.portions().all(it => it.short() == 0)
}

// "All of it" excuses only what rounding adds, and never a weight whose total has since shrunk. A
// liquid may be half water, so it takes up to twice the water that others are rounded by.
pub fn check_all_of_it(formula: Formula, scale: Scale) {
  :ready(plan) = work_out(formula, scale) else return
  sheet = plan.sheet
  for at, row in sheet.rows {
    others = if at == 0 {
      half_steps(sheet, it => it.flour_content())
    } else if row.ingredient.closing is :hydration(_) {
      2.0 * half_steps(sheet, it => it.water_content())
    } else {
      0.0
    }

    expect left_for_final(formula, at) >= -margin(formula)
      or left_as_shown(sheet, at) >= -others - F64(row.step() + row.stages.size)
  }
}

// The rules and the model agree on which rows are negative, both ways round.
fn check_unrounded(formula: Formula) {
  doubt = margin(formula)
  for row, is_negative in Unrounded.of(formula).is_negative {
    left = room_in(formula, row)
    expect if is_negative { left < 0.0 } else { left >= -doubt }
  }
}

// Every row fits with no rounding, either for just the batch or at the size that is shown.
fn check_nothing_is_short(sheet: Sheet) {
  for at in 0..sheet.rows.size {
    expect room_in(sheet.formula, at) >= -margin(sheet.formula) or left_as_shown(sheet, at) > -1e-3
  }
}

// Whether the typed figures fit, and yet the final mix adds none of this row. Its total is then the
// sum of its earlier stages.
fn is_left_out(sheet: Sheet, at: Size) -> Bool {
  sheet.rows[at].in_final() == 0 and room_in(sheet.formula, at) >= -margin(sheet.formula)
}

fn leaves_no_flour(formula: Formula) -> Bool { left_for_final(formula, 0) < 1e-6 + margin(formula) }

// The rules find the batch's flour to a milligram, and an ingredient may be ten times the flour.
fn margin(formula: Formula) -> F64 { 10.0 / flour_for_batch(formula) }

// What the typed figures leave of a row for the final mix, at the size that is shown. Unless grams
// stand beside percentages, it isn't negative in a row that is left out.
fn left_as_shown(sheet: Sheet, at: Size) -> F64 { final_of(sheet.formula, at, F64(sheet.basis)) }

// Half a step of what each row brings, and a milligram for each of its cells.
fn half_steps(sheet: Sheet, content: fn(Ingredient) -> Content) -> F64 {
  F64(sheet.rows.sum(row => (row.step() / 2 + row.stages.size) * content(row.ingredient))) / 1e3
}

// Every typed figure is within a step of the weight that stands for it. A total that is left out of
// the final mix may be further off, by what its earlier stages ask for beyond it.
fn check_cells(sheet: Sheet) {
  for at, row in sheet.rows {
    for number in 0..=row.stages.size {
      column = column_of(number)
      weight = if column is :stage(stage) { row.stages[stage] } else { row.total }
      amount = typed_in(sheet.formula, at, column) else continue
      asked = match amount {
        :weight(typed) | :counted(typed) => F64(typed)
        :share(share) => F64(sheet.basis) * F64(share) / 1e6
      }

      off = F64(weight) - asked
      var less = 0.0, more = 0.0
      if column == :total and is_left_out(sheet, at) {
        others = if at == 0 { half_steps(sheet, it => it.flour_content()) } else { 0.0 }
        more = others + max(0.0, -left_as_shown(sheet, at))
        if at == 0 and leaves_no_flour(sheet.formula) {
          less = others + max(0.0, left_as_shown(sheet, at))
        }
      }

      expect -less - F64(row.step()) <= off <= more + F64(row.step())
    }
  }
}

// Nothing that was typed for a stage drops off the cards without a warning. The main flour's final
// mix isn't an amount like the others, since it sets the batch.
fn check_rounded_away(sheet: Sheet) {
  warnings = rounded_away(sheet)
  for at, row in sheet.rows {
    for stage, weight in row.stages {
      if weight > 0 or (at == 0 and stage == sheet.formula.final_stage()) { continue }
      if (typed_in(sheet.formula, at, :stage(stage))?.weight_at(sheet.basis) else 0) == 0 {
        continue
      }

      name = row.ingredient.name
      expect warnings.has(name) or warnings.has("{name} in {sheet.formula.stages[stage].name}")
    }
  }
}

fn check_hydration(sheet: Sheet) {
  (at, hydration) = typed_hydration(sheet.formula) else return
  var water = 0.0
  for row in sheet.rows {
    if row.ingredient.kind != :flour {
      water += F64(row.stages.sum()) * F64(row.ingredient.water) / 1e3
    }
  }

  // Only an ingredient that brings water, and is left out of the final mix, can make it too wet.
  off = water - F64(sheet.basis) * F64(hydration) / 1e6
  step = F64(sheet.rows[at].step())
  expect off >= -step
  var more = if is_left_out(sheet, at) { half_steps(sheet, it => it.water_content()) } else { 0.0 }
  for row in 0..sheet.rows.size {
    if not may_add_water(sheet, row) or left_as_shown(sheet, row) >= 0.0 { continue }
    over = -left_as_shown(sheet, row) + if row == at { 0.0 } else { F64(sheet.rows[row].step()) }
    more += over * F64(sheet.rows[row].ingredient.water) / 1e3
  }

  expect off <= step + more
}

// A row whose final mix was typed already has the sum of its stages for a total.
fn may_add_water(sheet: Sheet, at: Size) -> Bool {
  ingredient = sheet.rows[at].ingredient
  ingredient.water > 0 and ingredient.closing is not :final(_) and is_left_out(sheet, at)
}

// The cards hold just what there is to weigh, and the last stage's cards hold the whole dough.
fn check_cards(plan: Plan) {
  sheet = plan.sheet
  cards = cards_for(plan, 3000 * gram) catch _ { return }
  for card in cards { expect card.lines.sum(line => line.weight) == card.weight }

  final = cards.filter(card => card.stage == sheet.formula.final_stage())
  expect final.sum(card => card.weight) == sheet.rows.sum(row => row.stages.sum())
  expect cards.filter(card => card.next is :cut(_)) == if final.size > 1 { final } else { [] }
  if final.size > 1 { check_cuts(final, sheet) }
  check_evenness(cards, sheet)

  names = sheet.formula.stages.map(stage => stage.name) + sheet.rows.map(row => row.ingredient.name)
  lines = cards.flat_map(card => card.lines)
  for row in sheet.rows {
    if names.count(name => name == row.ingredient.name) > 1 { continue }
    weighed = lines.filter(line => line.name == row.ingredient.name).sum(line => line.weight)
    expect weighed == row.total + row.kept
  }
}

// Follows the cards at the bench. There's dough for every piece, no load leaves enough for the next
// one on the list, and in the end all that's made has been cut.
fn check_cuts(final: [Card], sheet: Sheet) {
  var to_cut = sheet.portions().map(it => (it.product.name, it.made(), Int(it.product.each)))
  if not sheet.formula.has_products() {
    expect to_cut == [("", sheet.pieces(), sheet.formula.piece_weight)]
  }

  lost = F64(sheet.lost_in_bowl()) / F64(final.sum(card => card.weight))
  var bench = 0.0
  for card in final {
    :cut(cut) = card.next else panic("a final load isn't cut")
    bench += F64(card.weight) * (1.0 - lost)
    for at, lot in cut.lots {
      expect (lot.name, lot.each) == (to_cut[at].0, to_cut[at].2)
      expect lot.count == 0 or to_cut[..at].all(it => it.1 == 0)
      to_cut[at].1 -= lot.count
      bench -= F64(lot.count * lot.each)
    }

    // A microgram allows for the floating point.
    expect bench > -0.001
    if to_cut.first_where(it => it.1 > 0) is some(next) { expect bench < F64(next.2) + 0.001 }
  }

  expect to_cut.all(it => it.1 == 0)
}
