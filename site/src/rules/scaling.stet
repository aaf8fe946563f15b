// Turns typed weights into percentages, so that they scale with the batch.
import ./formula { Amount, Cell, Formula, Ingredient, nothing }
import ./unrounded { Unrounded, shares_left }
import ./units { Share, Weight, whole }

// The percentages are of the flour that is shown. But that is rounded and so are they, which can
// tip a formula that only just adds up. They are then taken of the unrounded flour instead.
pub fn weights_to_shares(edit formula: Formula, shown_flour: Weight) {
  typed = Unrounded.of(formula)
  scaled = in_shares(formula, shown_flour, total_rounding: :ceiling)
  formula = if typed.is_tipped_in(scaled) { fitted(formula, typed) } else { scaled }
}

// Stages round down, so that a row which added up still does.
fn in_shares(formula: Formula, flour: Weight, total_rounding: Round = :floor) -> Formula {
  var ingredients = copy formula.ingredients
  for edit ingredient in ingredients {
    ingredient.change_amounts(
      (amount, is_early) => to_share(amount, flour, if is_early { :floor } else { total_rounding })
    )
  }

  with_shares_left(Formula { ..copy formula, ingredients }, formula.all_in_cells())
}

// Gives each of these cells just the percentage that the rest of its row leaves, if there is any.
pub fn with_shares_left(formula: Formula, cells: [Cell]) -> Formula {
  var filled = formula.emptied(cells)
  left = shares_left(filled, flour: Unrounded.of(filled).flour)
  for cell in cells {
    share = Share.of(left[cell.row]) else continue
    filled.ingredients[cell.row].early[cell.stage] = :share(share)
  }

  filled
}

pub fn to_share(amount: Amount, flour: Weight, rounding: Round) -> Amount {
  weight = amount.fixed() else return amount
  if weight == 0 { return nothing }

  share = weight.mul_div(whole, flour, rounding) else return amount
  :share(Share.of(share) else return amount)
}

// Percentages of the unrounded flour are only out by millionths, which the largest stage takes up.
fn fitted(formula: Formula, typed: Unrounded) -> Formula {
  scaled = in_shares(formula, typed.flour)
  var ingredients = scaled.ingredients
  for row, left in shares_left(scaled) {
    if left < 0 and not typed.is_negative[row] {
      add_to_largest(edit ingredients[row].early, left)
    } else if row == 0 and typed.leaves_no_flour {
      add_to_flour(edit ingredients, left)
    }
  }

  Formula { ..scaled, ingredients }
}

// If the formula has none of the main flour at all, then another flour grows.
fn add_to_flour(edit ingredients: List<Ingredient>, more: Int) {
  if ingredients[0].early.any(it => share_in(it) > 0) {
    return add_to_largest(edit ingredients[0].early, more)
  }

  for edit flour in ingredients[1..] {
    if flour.kind != :flour or flour.amounts().all(it => share_in(it) == 0) { continue }
    match flour.closing {
      :total(amount) => flour.closing = :total(plus(amount, more))
      :final(amount) if share_in(amount) > 0 => flour.closing = :final(plus(amount, more))
      else => add_to_largest(edit flour.early, more)
    }

    return
  }
}

fn add_to_largest(edit stages: List<Amount>, more: Int) {
  largest = stages.max_by(share_in) else return
  at = stages.find(largest) else return
  stages[at] = plus(stages[at], more)
}

fn share_in(amount: Amount) -> Share {
  if amount is :share(share) { share } else { 0 }
}

// Like a weight that is too large to be a percentage, one that can't be changed stays as it is.
fn plus(amount: Amount, more: Int) -> Amount {
  :share(share) = amount else return amount
  :share(Share.of(share + more) else return amount)
}
