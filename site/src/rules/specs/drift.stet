// How far rounding can take a settled sheet from the typed figures. This is only for the claims.
// As in exact.stet, a row's weights are in millionths of a milligram, and the flour and the water
// in them are in billionths.
import ../formula { Formula, Ingredient, Scale }
import ../sheet { Sheet }
import ../unrounded { Unrounded }
import ../units { Share, pure, whole }
import ./exact { billion, exact_early, exact_final, exact_own_total, is_in_percentages }
import ./exact { size_makes_no_difference }
import ./rounded { has_no_final_flour, is_left_out }

part proofs/drift

// Each of a row's six amounts may lose a milligram before it's rounded.
spec fn half_step(ingredient: Ingredient, scale: Scale) -> Int {
  (ingredient.step(scale) / 2 + 6) * whole
}

// A typed total is met to half a step. It's only more if the earlier stages ask for more, and then
// the final mix adds none.
pub spec fn has_totals_as_typed(sheet: Sheet, scale: Scale) -> Bool {
  every row in sheet.rows[1..] {
    half = half_step(row.ingredient, scale)
    typed = exact_own_total(row.ingredient, sheet.basis)
    most = if row.in_final() == 0 {
      max(typed, exact_early(row.ingredient, sheet.basis))
    } else {
      typed
    }

    row.ingredient.closing is :hydration(_) or typed - half <= row.total * whole <= most + half
  }
}

// All the flour is what the percentages were taken of, to half a step of the main flour. If that's
// left out of the final mix, it's to half a step of each row that brings flour, and to whatever the
// typed figures have of the main flour for the final mix at this size.
pub spec fn has_flour_as_typed(sheet: Sheet, scale: Scale, unrounded: Unrounded) -> Bool {
  (formula, others) = (sheet.formula, sheet.formula.ingredients[1..])
  half = half_step(formula.ingredients[0], scale) * pure
  (halves, final) = (half_steps(others, scale, :flour), exact_final(formula, 0, sheet.basis))
  less = if has_no_final_flour(formula, unrounded) { halves + max(0, final) } else { 0 }
  more = if is_left_out(formula, scale, unrounded, 0, sheet.basis) {
    halves + max(0, -final)
  } else {
    0
  }

  -half - less <= flour_drift(sheet) <= half + more + overfills(others, scale, sheet.basis, :flour)
}

// The same goes for a typed hydration's water, except that it's never short by over half a step.
pub spec fn has_water_as_typed(sheet: Sheet, scale: Scale, unrounded: Unrounded, at: Int) -> Bool {
  require 0 <= at < sheet.rows.size

  (formula, liquid, others) =
    (sheet.formula, sheet.rows[at].ingredient, sheet.formula.ingredients[1..])
  :hydration(hydration) = liquid.closing else return true
  half = half_step(liquid, scale) * liquid.water
  (halves, final) = (half_steps(others, scale, :water), exact_final(formula, at, sheet.basis))
  more = if is_left_out(formula, scale, unrounded, at, sheet.basis) {
    halves + max(0, -final)
  } else {
    0
  }

  -half
    <= water_drift(sheet, hydration)
    <= half + more + overfills(others, scale, sheet.basis, :water)
}

spec fn flour_drift(sheet: Sheet) -> Int {
  sheet.rows.sum(row => row.flour) * whole - sheet.basis * billion
}

spec fn water_drift(sheet: Sheet, hydration: Share) -> Int {
  sheet.rows.sum(row => row.water) * whole - sheet.basis * hydration * pure
}

// If a formula is all in percentages and none of it is negative, only the half steps are left. All
// the flour may also be short of the millionth that counts as none.
pub proof fn percentages_drift_by_half_steps(
  formula: Formula,
  scale: Scale,
  sheet: Sheet,
  at: Size,
) {
  require formula.ingredients.all(is_in_percentages) and at < formula.ingredients.size
  require every row in 0..formula.ingredients.size { exact_final(formula, row, 1) >= 0 }
  require sheet.formula == formula
    and sheet.basis > 0
    and sheet.is_worked_out(scale, Unrounded.of(formula))

  spec (ingredient, others) = (formula.ingredients[at], formula.ingredients[1..])
  claim flour_drift(sheet).abs()
    <= half_step(formula.ingredients[0], scale) * pure
      + half_steps(others, scale, :flour)
      + sheet.basis * pure

  claim if ingredient.closing is :hydration(hydration) {
    water_drift(sheet, hydration).abs()
      <= half_step(ingredient, scale) * ingredient.water + half_steps(others, scale, :water)
  }

  spec unrounded = Unrounded.of(formula)
  stays_near(sheet, scale, unrounded)
  nothing_overfills(formula, scale, sheet.basis)
  size_makes_no_difference(formula, at, sheet.basis)
  size_makes_no_difference(formula, 0, sheet.basis)
  size_makes_no_difference(formula, 0, unrounded.flour)
  size_makes_no_difference(formula, 0, 0)
  prove if unrounded.leaves_no_flour { exact_final(formula, 0, 1) < pure }
}

type Brought = flour | water

// The liquid that follows the hydration is counted apart.
spec fn content(ingredient: Ingredient, brought: Brought) -> Int {
  claim 0 <= result <= pure

  if ingredient.closing is :hydration(_) { return 0 }
  if brought == :flour { ingredient.flour_content() } else { ingredient.water_content() }
}

spec fn half_steps(others: [Ingredient], scale: Scale, brought: Brought) -> Int {
  others.sum(it => half_step(it, scale) * content(it, brought))
}

// What comes with rows whose earlier stages ask for more than their typed total at this size.
spec fn overfills(others: [Ingredient], scale: Scale, flour: Int, brought: Brought) -> Int {
  others.sum(it => overfill(it, scale, flour) * content(it, brought))
}

spec fn overfill(ingredient: Ingredient, scale: Scale, flour: Int) -> Int {
  over = exact_early(ingredient, flour) - exact_own_total(ingredient, flour)
  if over > 0 { over + 2 * half_step(ingredient, scale) } else { 0 }
}
