part of drift

import ../../formula { Amount, one_liquid_follows }
import ../../row { Row }
import ../exact { exact_amount, flour_from, water_from }
import ../rounded { early_asked, early_weight, flour_weighed, milligrams, own_asked }
import ../rounded { own_weight, to_step, total_of, water_weighed }

pub proof fn stays_near(sheet: Sheet, scale: Scale, unrounded: Unrounded) {
  require sheet.is_worked_out(scale, unrounded)
  claim has_totals_as_typed(sheet, scale)
  claim has_flour_as_typed(sheet, scale, unrounded)
  claim every at in 0..sheet.rows.size { has_water_as_typed(sheet, scale, unrounded, at) }

  others_are_own(sheet, scale, unrounded)
  prove every row in sheet.rows[1..] { rounds_near(row.ingredient, scale, sheet.basis) } by {
    rounding_is_near(row.ingredient, scale, sheet.basis)
  }

  flour_stays_near(sheet, scale, unrounded)
  prove every at in 0..sheet.rows.size { has_water_as_typed(sheet, scale, unrounded, at) } by {
    water_stays_near(sheet, scale, unrounded, at)
  }
}

proof fn loses_under_a_milligram_each(amounts: [Amount], flour: Int) {
  spec lost =
    amounts.sum(it => exact_amount(it, flour)) - amounts.sum(it => milligrams(it, flour)) * whole
  claim 0 <= lost <= amounts.size * whole

  if amounts.size > 0 {
    loses_under_a_milligram_each(amounts[..amounts.size - 1], flour)
  }
}

spec fn rounds_near(ingredient: Ingredient, scale: Scale, flour: Int) -> Bool {
  (total, early) = (own_weight(ingredient, scale, flour), early_weight(ingredient, scale, flour))
  (total * whole - exact_own_total(ingredient, flour)).abs() <= half_step(ingredient, scale)
    and (early * whole - exact_early(ingredient, flour)).abs() <= half_step(ingredient, scale)
    and (early <= total or exact_early(ingredient, flour) > exact_own_total(ingredient, flour))
}

proof fn rounding_is_near(ingredient: Ingredient, scale: Scale, flour: Int) {
  require ingredient.early.size <= 5 and flour >= 0
  claim rounds_near(ingredient, scale, flour)

  loses_under_a_milligram_each(ingredient.early, flour)
  prove early_asked(ingredient, flour) <= own_asked(ingredient, flour)
    or exact_early(ingredient, flour) > exact_own_total(ingredient, flour)
}

// The row has its own total, or else has been left out of the final mix.
spec fn is_own(row: Row, scale: Scale, flour: Int) -> Bool {
  total = own_weight(row.ingredient, scale, flour)
  row.ingredient.early.size <= 5
    and (row.ingredient.closing is :hydration(_)
      or row.total == total
      or (row.total == early_weight(row.ingredient, scale, flour)
        and row.total > total
        and row.in_final() == 0))
}

proof fn settled_total(sheet: Sheet, scale: Scale, unrounded: Unrounded, at: Size) {
  require sheet.is_worked_out(scale, unrounded) and at < sheet.rows.size

  spec row = sheet.rows[at]
  claim row.ingredient == sheet.formula.ingredients[at] and row.ingredient.early.size <= 5
  claim if is_left_out(sheet.formula, scale, unrounded, at, sheet.basis) {
    row.total == early_weight(row.ingredient, scale, sheet.basis) and row.in_final() == 0
  } else {
    row.total == total_of(sheet.formula, scale, at, sheet.basis)
  }
}

proof fn others_are_own(sheet: Sheet, scale: Scale, unrounded: Unrounded) {
  require sheet.is_worked_out(scale, unrounded)
  claim every row in sheet.rows[1..] { is_own(row, scale, sheet.basis) }

  prove every at in 1..sheet.rows.size { is_own(sheet.rows[at], scale, sheet.basis) } by {
    settled_total(sheet, scale, unrounded, at)
  }
}

spec fn brings(rows: [Row], brought: Brought) -> Int {
  rows.sum(row => row.total * content(row.ingredient, brought))
}

spec fn weighed(others: [Ingredient], scale: Scale, flour: Int, brought: Brought) -> Int {
  if brought == :flour {
    flour_weighed(others, scale, flour)
  } else {
    water_weighed(others, scale, flour)
  }
}

spec fn typed(others: [Ingredient], flour: Int, brought: Brought) -> Int {
  if brought == :flour { flour_from(others, flour) } else { water_from(others, flour) }
}

proof fn one_row_is_near(row: Row, scale: Scale, flour: Int, brought: Brought) {
  require is_own(row, scale, flour) and flour >= 0

  spec part = content(row.ingredient, brought)
  spec own = own_weight(row.ingredient, scale, flour) * part
  spec exact = exact_own_total(row.ingredient, flour) * part
  spec half = half_step(row.ingredient, scale) * part
  spec over = overfill(row.ingredient, scale, flour) * part
  claim 0 <= (row.total * part - own) * whole <= over
  claim (own * whole - exact).abs() <= half
  claim own
    == own_weight(row.ingredient, scale, flour)
      * if brought == :flour {
        row.ingredient.flour_content()
      } else {
        row.ingredient.water_content()
      }

  claim exact
    == exact_own_total(row.ingredient, flour)
      * if brought == :flour {
        row.ingredient.flour_content()
      } else {
        row.ingredient.water_content()
      }

  rounding_is_near(row.ingredient, scale, flour)
}

proof fn others_are_near(
  rows: [Row],
  others: [Ingredient],
  scale: Scale,
  flour: Int,
  brought: Brought,
) {
  require rows.size == others.size and flour >= 0
  require every at, row in rows { row.ingredient == others[at] and is_own(row, scale, flour) }

  spec own = weighed(others, scale, flour, brought)
  claim 0 <= (brings(rows, brought) - own) * whole <= overfills(others, scale, flour, brought)
  claim (own * whole - typed(others, flour, brought)).abs() <= half_steps(others, scale, brought)

  last = rows.last() else return
  others_are_near(rows[..rows.size - 1], others[..rows.size - 1], scale, flour, brought)
  one_row_is_near(last, scale, flour, brought)
}

proof fn flour_stays_near(sheet: Sheet, scale: Scale, unrounded: Unrounded) {
  require sheet.is_worked_out(scale, unrounded)
  claim has_flour_as_typed(sheet, scale, unrounded)

  spec (main, rest, others) = (sheet.rows[0], sheet.rows[1..], sheet.formula.ingredients[1..])
  others_are_own(sheet, scale, unrounded)
  others_are_near(rest, others, scale, sheet.basis, :flour)
  one_liquid_follows(sheet.formula)
  sum_same(rest, row => row.flour, row => row.total * content(row.ingredient, :flour))
  prove sheet.rows.sum(row => row.flour) == main.total * pure + brings(rest, :flour)
  settled_total(sheet, scale, unrounded, 0)
  rounding_is_near(main.ingredient, scale, sheet.basis)
}

proof fn water_stays_near(sheet: Sheet, scale: Scale, unrounded: Unrounded, at: Size) {
  require sheet.is_worked_out(scale, unrounded) and at < sheet.rows.size
  claim has_water_as_typed(sheet, scale, unrounded, at)

  spec (liquid, rest, others) = (sheet.rows[at], sheet.rows[1..], sheet.formula.ingredients[1..])
  :hydration(hydration) = liquid.ingredient.closing else return
  others_are_own(sheet, scale, unrounded)
  others_are_near(rest, others, scale, sheet.basis, :water)
  one_liquid_follows(sheet.formula)
  prove at > 0 and liquid.ingredient.is_liquid()
  sum_differs_at(rest, at - 1, row => row.water, row => row.total * content(row.ingredient, :water))
  prove sheet.rows[0].water == 0 and content(liquid.ingredient, :water) == 0
  prove liquid.water == liquid.total * liquid.ingredient.water
  prove sheet.rows.sum(row => row.water) == rest.sum(row => row.water)
  prove sheet.rows.sum(row => row.water)
    == liquid.total * liquid.ingredient.water + brings(rest, :water)
  settled_total(sheet, scale, unrounded, at)
  rounding_is_near(liquid.ingredient, scale, sheet.basis)

  spec water = liquid.ingredient.water
  spec half = half_step(liquid.ingredient, scale)
  spec lacking = sheet.basis * hydration * pure - water_weighed(others, scale, sheet.basis) * whole
  spec total = total_of(sheet.formula, scale, at, sheet.basis)
  makes_up(
    milligrams(:share(hydration), sheet.basis) * pure - water_weighed(others, scale, sheet.basis),
    water,
    liquid.ingredient,
    scale,
  )
  prove (total * water * whole - lacking).abs() <= half * water
  prove liquid.total * water >= total * water
  if liquid.total != total {
    spec early = exact_early(liquid.ingredient, sheet.basis)
    prove liquid.total * water * whole <= early * water + half * water
    overfills_by(sheet.basis * hydration * pure - water_from(others, sheet.basis), early, water)
  }
}

proof fn makes_up(lacking: Int, water: Int, liquid: Ingredient, scale: Scale) {
  require water >= pure / 2

  spec total = to_step(lacking.floor_div(water), liquid.step(scale))
  claim ((total * water - lacking) * whole).abs() <= (half_step(liquid, scale) - 2 * whole) * water
}

proof fn overfills_by(lacking: Int, early: Int, water: Int) {
  require 0 < water <= pure
  claim early * water - lacking <= max(0, early * pure - (lacking * pure).floor_div(water))
}

proof fn nothing_overfills(formula: Formula, scale: Scale, flour: Int) {
  require formula.ingredients.all(is_in_percentages) and flour > 0
  require every row in 0..formula.ingredients.size { exact_final(formula, row, 1) >= 0 }

  spec others = formula.ingredients[1..]
  claim overfills(others, scale, flour, :flour) == 0
    and overfills(others, scale, flour, :water) == 0
  claim half_steps(others, scale, :flour) >= 0 and half_steps(others, scale, :water) >= 0

  prove every row in 1..formula.ingredients.size {
    formula.ingredients[row].closing is :hydration(_)
      or overfill(formula.ingredients[row], scale, flour) == 0
  } by {
    size_makes_no_difference(formula, row, flour)
  }
}
