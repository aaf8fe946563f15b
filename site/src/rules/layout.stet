// Adds, changes and removes the grid's rows and columns.
import ./all_of_it { insert_early, remove_early }
import ./entries { is_scarce, keep_batch_sized, release_batch, release_hydration }
import ./figures { Declined, grams }
import ./formula { Amount, Batch, Closing, Formula, Ingredient, Kind, Scale, Stage, add_up }
import ./formula { max_ingredients, max_preferments, nothing }
import ./names { distinct_name, new_name, read_name }
import ./scaling { to_share, weights_to_shares }
import ./sheet { Sheet }
import ./unrounded { Unrounded }
import ./units { Weight, kilogram, max_weight }

pub fn add_ingredient(edit formula: Formula, ingredient: Ingredient) {
  if formula.ingredients.size == max_ingredients {
    fail Declined { reason: "A formula can have at most {max_ingredients} ingredients." }
  }

  name = distinct_name(read_name(ingredient.name), formula.ingredients.map(it => it.name))
  early = List.filled(formula.final_stage(), nothing)
  formula.ingredients.push(Ingredient { ..ingredient, name, early, closing: :final(nothing) })
}

// Takes the name, the make-up and the way of weighing from `details`, and keeps the row's amounts.
pub fn describe_ingredient(
  edit formula: Formula,
  row: Size,
  details: Ingredient,
  scale: Scale,
  shown: Sheet?,
) {
  // In the grid, a count is the same count afterward, and grams and percentages are as they were.
  spec was = old formula.ingredients[row]
  claim if succeeds {
    now = formula.ingredients[row]
    now.early.size == was.early.size
      and (every stage, amount in was.early {
        is_as_typed(amount, was, now.early[stage], now, scale)
      })
      and match (was.closing, now.closing) {
        (:total(before), :total(after)) | (:final(before), :final(after)) =>
          is_as_typed(before, was, after, now, scale)
        else => was.closing is :hydration(_)
      }
  }

  name = new_name(details.name, row, formula.ingredients.map(it => it.name))
  if formula.ingredients[row].closing is :hydration(_) and not details.is_liquid() {
    release_hydration(edit formula, shown)
  }

  kind: Kind = if row == 0 { :flour } else { details.kind }
  before = copy formula.ingredients[row]
  early = before.early.map(amount => recounted(amount, before, details, scale))
  closing: Closing = match before.closing {
    :total(amount) => :total(recounted(amount, before, details, scale))
    :final(amount) => :final(recounted(amount, before, details, scale))
    :hydration(share) => :hydration(share)
  }

  // Eggs on hand are saved as a weight too.
  if formula.batch is :scarce(scarce, on_hand)
      and scarce == row
      and formula.count_on_hand(scale) is not none {
    formula.batch = :scarce(row, reweighed(on_hand, before, details, scale) else on_hand)
  }

  formula.ingredients[row] = Ingredient {
    ..details,
    name,
    kind,
    early,
    closing,
    all_in: before.all_in,
  }

  keep_batch_sized(edit formula, shown)
}

spec fn is_as_typed(
  before: Amount,
  was: Ingredient,
  after: Amount,
  now: Ingredient,
  scale: Scale,
) -> Bool {
  :counted(weight) = before else return after == before
  if weight == 0 { return after == nothing }
  if was.weighing is not :whole_units(_, _) or now.weighing is not :whole_units(_, _) {
    return after == :weight(weight)
  }

  weight % was.step(scale) != 0
    or (after is :counted(new) and new == weight / was.step(scale) * now.step(scale))
}

// A count in a row that's no longer counted out becomes the grams that it weighed.
fn recounted(amount: Amount, before: Ingredient, after: Ingredient, scale: Scale) -> Amount
    fails Declined {
  claim if succeeds { is_as_typed(amount, before, result, after, scale) }

  :counted(weight) = amount else return amount
  Amount.of_weight(reweighed(weight, before, after, scale) else return :weight(weight), true)
}

// What the eggs that came to `weight` now weigh, if the row is counted out both before and after.
fn reweighed(weight: Weight, before: Ingredient, after: Ingredient, scale: Scale) -> Weight?
    fails Declined {
  if before.noun() is none or after.noun() is none { return none }

  Weight.of(weight * after.step(scale) / before.step(scale))
    else fail Declined { reason: "That many would then weigh over {grams(max_weight / 1000)} kg." }
}

// The main flour stays in the first row, so `row` can't be that.
pub fn remove_ingredient(edit formula: Formula, row: Size, shown: Sheet?) {
  require row > 0

  if is_scarce(formula, row) { release_batch(edit formula, shown) }
  var ingredients = formula.ingredients
  _ = ingredients.remove(row)
  batch = renumbered(formula.batch, at => if at > row { at - 1 } else { at })
  formula = Formula { ..formula, ingredients, batch }
  keep_batch_sized(edit formula, shown)
}

pub fn swap_ingredients(edit formula: Formula, a: Size, b: Size) {
  require a > 0 and b > 0

  var ingredients = formula.ingredients
  ingredients.swap(a, b)
  batch = renumbered(formula.batch, at => if at == a { b } else if at == b { a } else { at })
  formula = Formula { ..formula, ingredients, batch }
}

fn renumbered(batch: Batch, new_row: fn(Size) -> Size) -> Batch {
  if batch is :scarce(row, on_hand) { :scarce(new_row(row), on_hand) } else { batch }
}

// Puts an empty stage before the one at `before`. A new first stage has nothing to keep back yet.
pub fn add_stage(edit formula: Formula, before: Size) {
  if formula.final_stage() == max_preferments {
    fail Declined { reason: "A formula can have at most {max_preferments + 1} stages." }
  }

  var stages = formula.stages, ingredients = formula.ingredients
  stages.insert(before, Stage { name: distinct_name("New stage", stages.map(it => it.name)) })
  for edit ingredient in ingredients { insert_early(edit ingredient, before) }

  kept_back = if before == 0 { 0 } else { formula.kept_back }
  formula = Formula { ..formula, stages, ingredients, kept_back }
}

pub fn describe_stage(edit formula: Formula, at: Size, details: Stage) {
  name = new_name(details.name, at, formula.stages.map(it => it.name))
  formula.stages[at] = Stage { ..details, name }
}

// What the stage added goes into the final mix instead. The totals may move all the same, since
// what's added up is rounded anew, and a starter that's kept back goes with its stage.
pub fn remove_stage(edit formula: Formula, at: Size, shown: Sheet?) {
  require at < formula.final_stage()

  if formula.batch is :flour_in_final(_) { release_batch(edit formula, shown) }
  flour = shown?.basis else kilogram

  // A weight is added to a percentage at the rounded flour, which can tip a formula that only just
  // adds up. Percentages add exactly, so all of its weights then become those first.
  frees_flour = formula.ingredients[0].early[at].weight_at(flour) > 0
  if shown is not none
      and Unrounded.of(formula)
        .is_tipped_in(merged(formula, at, flour), may_add_flour: frees_flour) {
    weights_to_shares(edit formula, flour)
  }

  formula = merged(formula, at, flour)
  keep_batch_sized(edit formula, shown)
}

// What to tell the chef if adding or merging a stage has dropped something.
pub fn what_went(before: Formula, after: Formula) -> Text? {
  var gone = List<Text>()
  if before.final_stage() > 0 and before.kept_back > after.kept_back {
    gone.push("{grams(before.kept_back)} g of {before.stages[0].name} is no longer kept back.")
  }

  for stage in before.stages {
    is_kept = after.stages.any(it => it.name == stage.name and it.notes == stage.notes)
    if not is_kept and not stage.notes.is_blank() {
      gone.push("The method for {stage.name} has gone.")
    }
  }

  if gone.is_empty() { return none }
  "{gone.join(" ")} Undo restores {if gone.size == 1 { "it" } else { "both" }}."
}

fn merged(formula: Formula, at: Size, flour: Weight) -> Formula fails Declined {
  var stages = copy formula.stages, ingredients = copy formula.ingredients
  if stages.remove(at).skips_to_final and at > 0 { stages[at - 1].skips_to_final = true }

  for row, edit ingredient in ingredients {
    moved = remove_early(edit ingredient, at, flour)
    if row > 0 and ingredient.closing is :final(amount) {
      ingredient.closing = :final(combined(amount, moved, flour))
    }
  }

  kept_back = if at == 0 { 0 } else { formula.kept_back }
  Formula { ..copy formula, stages, ingredients, kept_back }
}

// If either is a percentage, the other becomes one, of the flour that's shown.
fn combined(a: Amount, b: Amount, flour: Weight) -> Amount fails Declined {
  has_share = a is :share(_) or b is :share(_)
  add_up([a, b].map(it => if has_share { to_share(it, flour, :half_up) } else { it }))
    else fail Declined { reason: "That would put too much of one ingredient in the final mix." }
}
