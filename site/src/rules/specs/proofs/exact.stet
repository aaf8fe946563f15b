part of exact

// If everything is in percentages, a row is negative at every size or at none.
pub proof fn size_makes_no_difference(formula: Formula, row: Size, flour: Int) {
  require formula.ingredients.all(is_in_percentages)
    and row < formula.ingredients.size
    and flour >= 0
  claim if flour > 0 {
    (exact_final(formula, row, flour) < 0) == (exact_final(formula, row, 1) < 0)
  }

  claim if row == 0 {
    exact_final(formula, 0, flour) == flour * exact_final(formula, 0, 1)
  }

  spec (ingredient, others) = (formula.ingredients[row], formula.ingredients[1..])
  row_grows(ingredient, flour)
  others_grow(others, flour)
  if row > 0 and ingredient.closing is :hydration(hydration) {
    spec spare =
      hydration * pure - water_from(others, 1) - exact_early(ingredient, 1) * ingredient.water
    prove (exact_final(formula, row, 1) < 0) == (spare < 0)
    prove (exact_final(formula, row, flour) < 0) == (flour * spare < 0)
  }
}

proof fn row_grows(ingredient: Ingredient, flour: Int) {
  require is_in_percentages(ingredient)
  claim exact_early(ingredient, flour) == flour * exact_early(ingredient, 1)
  claim exact_own_total(ingredient, flour) == flour * exact_own_total(ingredient, 1)

  sum_scaled(ingredient.early, flour, it => exact_amount(it, 1), it => exact_amount(it, flour))
}

proof fn others_grow(others: [Ingredient], flour: Int) {
  require others.all(is_in_percentages)
  claim flour_from(others, flour) == flour * flour_from(others, 1)
  claim water_from(others, flour) == flour * water_from(others, 1)

  last = others.last() else return
  others_grow(others[..others.size - 1], flour)
  row_grows(last, flour)
}

// With grams too, what's left of the main flour goes in a straight line, and starts at none or
// less.
pub proof fn main_flour_is_linear(formula: Formula, flour: Int) {
  spec (start, next) = (exact_final(formula, 0, 0), exact_final(formula, 0, 1))
  claim start <= 0 and exact_final(formula, 0, flour) == start + flour * (next - start)

  amounts_are_linear(formula.ingredients[0].early, flour)
  other_flour_is_linear(formula.ingredients[1..], flour)
}

proof fn amounts_are_linear(amounts: [Amount], flour: Int) {
  spec (start, next) =
    (amounts.sum(it => exact_amount(it, 0)), amounts.sum(it => exact_amount(it, 1)))
  claim start >= 0 and amounts.sum(it => exact_amount(it, flour)) == start + flour * (next - start)

  if amounts.size > 0 { amounts_are_linear(amounts[..amounts.size - 1], flour) }
}

proof fn other_flour_is_linear(others: [Ingredient], flour: Int) {
  spec (start, next) = (flour_from(others, 0), flour_from(others, 1))
  claim start >= 0 and flour_from(others, flour) == start + flour * (next - start)

  last = others.last() else return
  other_flour_is_linear(others[..others.size - 1], flour)
  amounts_are_linear(last.early, flour)
  prove exact_own_total(last, flour)
    == exact_own_total(last, 0) + flour * (exact_own_total(last, 1) - exact_own_total(last, 0))
}
