// Draws recipes that add up exactly, with little or nothing left for the final mix, and types them
// in every way that the page allows. None of them may be refused, at any size or on any scale.
import ./all_of_it { accepted, change, check_none_is_left, move_all }
import ./book { Book }
import ./entries { fix_batch }
import ./formula { Amount, Batch, Closing, Formula, Ingredient, Scale, Stage }
import ./outcome { work_out }
import ./pantry { Stock }
import ./sheet { Sheet }
import ./stages { add_stage, remove_stage }
import ./units { gram, pure, whole }

table Extra | stock: Stock {
  rye       | :rye
  starter   | :ripe_starter
  milk      | :milk
  eggs      | :eggs
  butter    | :butter
  salt      | :salt
}

// Recipes are drawn in parts. Where there are percentages, 500 parts are all the flour.
type Parts = Int where 0 <= it <= 30
type HalfPart = Int where 200 <= it <= 5000

data Line { extra: Extra, starter: Parts, sponge: Parts, final: Parts?, has_typed_total: Bool }

// The bits of `mixed` say which cells are in grams.
type Typing = percentages | grams(more_flour: u8) | mixed(u16)
type Start = flour_total | flour_final | one_piece | short_of_flour

data Recipe {
  lines: (Line, Line, Line, Line),
  half_part: HalfPart,
  leaves_flour: Bool,
  has_hydration: Bool,
  typing: Typing,
  start: Start,
}

type Resize = pieces(u8) | short_of_flour(u16) | short_of_water(u16)

const water_row = 1

fn Recipe.part(self) -> Int { 2 * @half_part }

fn Recipe.all_flour(self) -> Int {
  @part() * (500 + if @typing is :grams(more) { Int(more) } else { 0 })
}

fn Recipe.amount(self, weight: Int, cell: Int) -> Amount {
  is_grams = match @typing {
    :percentages => false
    :grams(_) => true
    :mixed(bits) => (bits >> (cell % 16)) & 1 == 1
  }

  if is_grams { :weight(weight) } else { :share(weight * whole / @all_flour()) }
}

// Whether the piece is a trace heavier than the recipe may be, and so leaves room for more flour.
fn Recipe.has_spare_trace(self) -> Bool {
  @start == :one_piece and @has_hydration and @typing is :grams(_)
}

fn Recipe.formula(self) -> Formula {
  part = @part()
  var extras = List<Ingredient>(), flour = 0, water = 300 * part * pure, dough = 300 * part
  for at, line in [@lines.0, @lines.1, @lines.2, @lines.3] {
    final = (line.final else 0) * part
    total = (line.starter + line.sponge) * part + final
    closing: Closing = if line.has_typed_total {
      :total(@amount(total, 3 * at))
    } else {
      :final(@amount(final, 3 * at))
    }

    early = [@amount(line.starter * part, 3 * at + 1), @amount(line.sponge * part, 3 * at + 2)]
    ingredient = Ingredient { ..line.extra.stock.ingredient(), early, closing }
    flour += total * ingredient.flour_content() / pure
    water += total * ingredient.water_content()
    dough += total
    extras.push(ingredient)
  }

  main_total = @all_flour() - flour
  main_final = if @leaves_flour { part } else { 0 }
  main = Ingredient {
    ..Stock.bread_flour.ingredient(),
    early: [@amount(50 * part, 12), @amount(main_total - main_final - 50 * part, 13)],
  }

  hydration = (water * (whole / pure)).ceil_div(@all_flour())
  liquid = Ingredient {
    ..Stock.tap_water.ingredient(),
    early: [@amount(50 * part, 14), @amount(250 * part, 15)],
    closing: if @has_hydration { :hydration(hydration) } else { :total(@amount(300 * part, 0)) },
  }

  // A hydration that had to be rounded up brings a trace more water, which the piece allows for.
  trace = if @has_hydration { (@all_flour() * hydration - water * pure).ceil_div(whole) } else { 0 }
  batch: Batch = match @start {
    :flour_final if main.early.any(it => it is :weight(_)) => :flour_in_final(main_final)
    :flour_final | :flour_total => :flour_in_total(main_total)
    :one_piece => :pieces(1)
    :short_of_flour => :scarce(0, main_total)
  }

  Formula {
    name: "Recipe",
    stages: [Stage { name: "Starter" }, Stage { name: "Sponge" }, Stage { name: "Final mix" }],
    ingredients: [main, liquid] + extras,
    batch,
    piece_weight: dough + main_total + trace,
  }
}

test "rounding never gets a sound recipe refused, as it's typed or once it's scaled" (
  recipe: Recipe,
  scale: Scale,
  resizes: (Resize, Resize),
  kept_back: u8,
) {
  set_time_limit(120s)
  var formula = recipe.formula()
  outcome = work_out(formula, scale)

  // The flour's stages are weighed as typed, and may round to more than is on hand.
  if recipe.start == :short_of_flour and outcome is :no_batch(:too_scarce(_)) { return }
  :ready(plan) = outcome else { panic("refused as typed") }

  // Where weights of flour don't scale, the final mix may have to make up a piece's dough.
  is_piece_of_weights = recipe.start == :one_piece and recipe.typing != :percentages
  if not is_piece_of_weights { check_final_flour(recipe, plan.sheet) }

  var shown = plan.sheet
  for resize in [resizes.0, resizes.1] {
    fix_batch(edit formula, batch_for(resize), shown)
    formula = Formula { ..formula, piece_weight: 90 * gram, kept_back: Int(kept_back) * gram }
    :ready(scaled) = work_out(formula, scale) else { panic("refused once scaled") }
    shown = scaled.sheet
    if not recipe.has_spare_trace() { check_final_flour(recipe, shown) }
    check_drift(formula, shown)
  }
}

// The extras' part of the starter is given a stage of its own, so merging it leaves no more room
// for the main flour or the water.
test "merging a stage never gets a sound recipe refused" (recipe: Recipe, scale: Scale) {
  set_time_limit(120s)
  var formula = recipe.formula()
  add_stage(edit formula, 0)
  for edit extra in formula.ingredients[water_row + 1..] { extra.early.swap(0, 1) }

  outcome = work_out(formula, scale)
  if recipe.start == :short_of_flour and outcome is :no_batch(:too_scarce(_)) { return }
  :ready(plan) = outcome else { panic("refused as typed") }

  remove_stage(edit formula, 0, plan.sheet)
  expect work_out(formula, scale) is :ready(_)
}

test "moving all of a row into an earlier stage never gets a sound recipe refused" (
  recipe: Recipe,
  scale: Scale,
  moves: ((u8, Bool), (u8, Bool)),
  then: Resize,
  kept_back: u8,
) {
  set_time_limit(120s)
  var book = Book { formulas: [recipe.formula()], scale }, moved = List<Size>()
  if work_out(book.formula(), scale) is :no_batch(:too_scarce(_)) { return }

  for (number, is_starter) in [moves.0, moves.1] {
    row = number % book.formula().ingredients.size
    if move_all(edit book, row, if is_starter { 0 } else { 1 }) { moved.push(row) }
  }

  change(edit book, (formula, shown) => {
    fix_batch(edit formula, batch_for(then), shown)
    formula = Formula { ..formula, piece_weight: 90 * gram, kept_back: Int(kept_back) * gram }
  })

  for row in moved { check_none_is_left(accepted(book), row) }
}

fn batch_for(resize: Resize) -> Batch {
  match resize {
    :pieces(count) => :pieces(Int(count) + 5)
    :short_of_flour(grams) => :scarce(0, (Int(grams) + 500) * gram)
    :short_of_water(grams) => :scarce(water_row, (Int(grams) + 500) * gram)
  }
}

fn check_final_flour(recipe: Recipe, sheet: Sheet) {
  if not recipe.leaves_flour { expect sheet.rows[0].stages[2] == 0 }
}

// All the flour, and the water of a typed hydration, are off by no more than README.md says, which
// is half a step of each ingredient that brings any. A milligram a row is lost before rounding.
fn check_drift(formula: Formula, sheet: Sheet) {
  slack = sheet.rows.size * 3 * pure
  flour_drift = sheet.rows.sum(row => row.step() * row.ingredient.flour_content()) / 2
  expect (sheet.dough().flour - sheet.basis * pure).abs()
    <= flour_drift + slack + sheet.basis / pure

  :hydration(hydration) = formula.ingredients[water_row].closing else return
  water_drift = sheet.rows.sum(row => row.step() * row.ingredient.water_content()) / 2
  expect (sheet.dough().water - sheet.basis * hydration / pure).abs() <= water_drift + slack
}
