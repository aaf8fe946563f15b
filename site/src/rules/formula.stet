// A formula as the chef typed it. Nothing that follows from it is stored here.
import ./order { Product, is_order, weight_wanted }
import ./specs/exact { exact_order }
import ./specs/rounded { milligrams }
import ./steps { nearest }
import ./units { Content, Share, Step, Weight, gram, percent, pure, share_of }

pub const max_ingredients = 30
pub const max_preferments = 5
pub const max_pieces = 10_000

pub type Pieces = Int where 1 <= it <= max_pieces
pub type Loss = Share where it <= 50 * percent

// What was typed in a cell.
pub type Amount =
  | weight(Weight)
  | share(Share)     // A percentage of all the flour in the dough.
  | counted(Weight)  // So many eggs, as what they weigh. That follows the weight of one.

pub const nothing = Amount.weight(0)

pub fn Amount.of_weight(weight: Weight, is_count: Bool) -> Amount {
  if is_count and weight > 0 { :counted(weight) } else { :weight(weight) }
}

// What it weighs with any flour, unless it's a percentage. A count is a typed weight like any
// other.
pub fn Amount.fixed(self) -> Weight? {
  match self {
    :weight(weight) | :counted(weight) => weight
    :share(_) => none
  }
}

pub fn Amount.has_weight(self) -> Bool { self is :weight(1..) | :counted(1..) }

// Percentages make a percentage, and weights make a weight, which is a count if none of it was
// typed in grams. It's none if the sum is too large, or has both, since those can't be added
// exactly.
pub fn add_up(amounts: [Amount]) -> Amount? {
  if amounts.all(it => it is not :share(_)) {
    weight = try Weight.of(amounts.sum(it => it.fixed() else 0))
    return Amount.of_weight(weight, amounts.all(it => it is not :weight(1..)))
  }

  if amounts.any(it => it.has_weight()) { return none }
  :share(try Share.of(amounts.sum(it => if it is :share(share) { share } else { 0 })))
}

pub fn Amount.weight_at(self, all_flour: Weight) -> Int {
  claim result == milligrams(self, all_flour)

  match self {
    :weight(weight) | :counted(weight) => weight
    :share(share) => share_of(all_flour, share)
  }
}

// A row has one figure too many to type them all. This is the one that was typed, and the others
// follow from it and from the earlier stages.
pub type Closing =
  | total(Amount)     // The final mix takes what the earlier stages leave.
  | final(Amount)     // The total is the sum of the stages.
  | hydration(Share)  // The total is whatever brings the water in the whole dough up to this.

// A culture is ripe starter from the jar, so whatever in it isn't water is flour.
pub type Kind = flour | culture | other

pub type Weighing = main_scale | fine_scale | whole_units(noun: Text, each: Step)

pub data Ingredient {
  name: Text,
  kind: Kind = :other,
  water: Content = 0,
  weighing: Weighing = :main_scale,
  // What it adds to each of the stages before the final mix.
  early: List<Amount> = [],
  closing: Closing = :final(nothing),
  // The earlier stage that was typed as "all of it", and so takes whatever the others leave. Only
  // all_of_it.stet changes this.
  all_in: Size? = none,
}

pub fn Ingredient.flour_content(self) -> Content {
  // Flour and ripe starter are nothing but flour and water, and nothing else has flour in it.
  claim if @kind == :other { result == 0 } else { result + @water_content() == pure }

  match @kind {
    :flour => pure
    :culture => pure - @water
    :other => 0
  }
}

// By bakers' custom, flour counts as dry.
pub fn Ingredient.water_content(self) -> Content {
  claim result + @flour_content() <= pure
  claim if @kind != :flour { result == @water }

  if @kind == :flour { 0 } else { @water }
}

// What one of it is called, if it's counted out.
pub fn Ingredient.noun(self) -> Text? {
  if @weighing is :whole_units(noun, _) { noun } else { none }
}

// Every weight and percentage that was typed in this row.
pub fn Ingredient.amounts(self) -> List<Amount> {
  match @closing {
    :total(amount) | :final(amount) => @early + [amount]
    :hydration(_) => @early
  }
}

// Replaces each of those. The closure is also told whether it's in an earlier stage.
pub inline fn Ingredient.change_amounts<E>(edit self, change: fn(Amount, Bool) -> Amount fails E)
    fails E {
  @early = @early.map(amount => change(amount, true))
  @closing = match @closing {
    :total(amount) => :total(change(amount, false))
    :final(amount) => :final(change(amount, false))
    :hydration(share) => :hydration(share)
  }
}

// The weight that stands for "all of it", if one does. It's rounded as the total was, so it may be
// a little more than the figures leave.
pub fn Ingredient.all_in_weight(self) -> Weight {
  stage = @all_in else return 0
  @early.get(stage)?.fixed() else 0
}

// Whether this is wet enough to bring a dough up to a hydration, as water and milk are.
pub fn Ingredient.is_liquid(self) -> Bool { @kind == :other and @water >= pure / 2 }

// A stage before the final mix goes into the next stage, unless it skips to the final mix.
pub data Stage { name: Text, notes: Text = "", skips_to_final: Bool = false }

// The one figure that sets how much is made.
pub type Batch =
  | pieces(Pieces)
  | scarce(row: Size, on_hand: Weight)
  | flour_in_total(Weight)  // A weight that was typed for the main flour.
  | flour_in_final(Weight)
  | order  // With several products, this takes the place of the pieces.

// The first ingredient is the main flour. It makes the flour up to 100%, so its closing is unused.
// The first stage is the starter, if there is any stage before the final mix.
pub data Formula {
  name: Text,
  stages: List<Stage>,
  ingredients: List<Ingredient>,
  batch: Batch,
  piece_weight: Step = 100 * gram,
  kept_back: Weight = 0,
  bowl_loss: Loss = 0,
  // With one product this is empty, and with several the piece weight is unused.
  products: List<Product> = [],
} where is_well_formed(stages, ingredients, batch) and suits_products(batch, products)

fn suits_products(batch: Batch, products: [Product]) -> Bool {
  if products.is_empty() { batch != :order } else { is_order(products) and batch is not :pieces(_) }
}

fn is_well_formed(stages: [Stage], ingredients: [Ingredient], batch: Batch) -> Bool {
  1 <= stages.size <= max_preferments + 1
    and 1 <= ingredients.size <= max_ingredients
    and ingredients[0].kind == :flour
    and ingredients.all(it => it.early.size == stages.size - 1)
    and ingredients.all(it => it.is_liquid() or it.closing is not :hydration(_))
    and ingredients.count(it => it.closing is :hydration(_)) <= 1
    and (if batch is :scarce(row, _) { row < ingredients.size } else { true })
}

pub proof fn one_liquid_follows(formula: Formula) {
  claim every at, it in formula.ingredients {
    if it.closing is :hydration(_) {
      it.is_liquid()
        and every other in 0..at { formula.ingredients[other].closing is not :hydration(_) }
    }
  }
}

pub fn Formula.final_stage(self) -> Size { @stages.size - 1 }

pub fn Formula.has_products(self) -> Bool { not @products.is_empty() }

// What's cut from the dough. A formula's only product has no name, and wants its fixed pieces. If
// they aren't fixed it wants one, so that all the rest are extra pieces of it.
pub fn Formula.all_products(self) -> List<Product> {
  if @has_products() { return @products }

  wanted: Pieces = if @batch is :pieces(count) { count } else { 1 }
  [Product { id: 0, name: "", each: @piece_weight, wanted }]
}

// Whether the batch is sized to make the pieces that were typed, of one product or of several.
pub fn Formula.has_fixed_pieces(self) -> Bool { @batch is :pieces(_) | :order }

// What those pieces weigh together.
pub fn Formula.ordered_weight(self) -> Int {
  claim result == exact_order(self)
  claim if @has_fixed_pieces() or @has_products() { result > 0 }

  if @batch is :pieces(count) { count * @piece_weight } else { weight_wanted(@products) }
}

// Whether a row's final mix was typed, so that its total is the sum of its stages.
pub fn Formula.has_typed_final(self, row: Size) -> Bool {
  if row == 0 { @batch is :flour_in_final(_) } else { @ingredients[row].closing is :final(_) }
}

// A row, and one of the stages before the final mix.
pub data Cell { row: Size, stage: Size }

// The cells that take all that is left of their rows' totals.
pub fn Formula.all_in_cells(self) -> List<Cell> {
  var cells = List<Cell>()
  for row, ingredient in @ingredients {
    stage = ingredient.all_in else continue
    if stage < @final_stage() and not @has_typed_final(row) { cells.push(Cell { row, stage }) }
  }

  cells
}

// The same formula with nothing in these cells, so that the final mix takes what they did.
pub fn Formula.emptied(self, cells: [Cell]) -> Formula {
  var ingredients = copy @ingredients
  for cell in cells { ingredients[cell.row].early[cell.stage] = nothing }
  Formula { ..copy self, ingredients }
}

// The stage that this one is mixed into.
pub fn Formula.goes_into(self, stage: Size) -> Size {
  require stage < @final_stage()
  claim stage < result <= @final_stage()

  if @stages[stage].skips_to_final { @final_stage() } else { stage + 1 }
}

pub const fine_step = gram / 10

// What the main scale reads to.
pub table Scale | step: Step | label: Str {
  tenth         | 100        | "0.1 g"
  half          | 500        | "0.5 g"
  one           | 1000       | "1 g"
  two           | 2000       | "2 g"
  five          | 5000       | "5 g"
  ten           | 10_000     | "10 g"
}

// The step of the scale that this is weighed on. Eggs only go on it once they're beaten.
pub fn Ingredient.scale_step(self, scale: Scale) -> Step {
  if @weighing == :fine_scale { fine_step } else { scale.step }
}

// The least amount by which this can change. For what's counted out that's one egg, to 0.1 g.
pub fn Ingredient.step(self, scale: Scale) -> Step {
  claim if @weighing is :whole_units(_, each) {
    result % fine_step == 0 and 2 * (result - max(each, fine_step)).abs() <= fine_step
  } else {
    result == @scale_step(scale)
  }

  :whole_units(_, each) = @weighing else return @scale_step(scale)
  max(fine_step, nearest(each, fine_step))
}

// How many there are of what's scarce, if it's counted out and no part of one is left over.
pub fn Formula.count_on_hand(self, scale: Scale) -> Int? {
  :scarce(row, on_hand) = @batch else return none
  ingredient = @ingredients[row]
  if ingredient.noun() is none or on_hand % ingredient.step(scale) != 0 { return none }
  on_hand / ingredient.step(scale)
}

test "an egg weighs what was given, to 0.1 g and at least that, on any scale" (scale: Scale) {
  (given, step) = each((53_000, 53_000), (17_640, 17_600), (17_650, 17_700), (1, 100))
  expect Ingredient { name: "Eggs", weighing: :whole_units("egg", given) }.step(scale) == step
}

test "amounts only add up if they're of one kind, and an empty cell is of any" {
  (a, b, sum) = each<(Amount, Amount, Amount?)>(
    (:counted(2), :counted(3), :counted(5)),
    (:counted(2), nothing, :counted(2)),
    (:counted(2), :weight(3), :weight(5)),
    (:share(2), :share(3), :share(5)),
    (:share(2), nothing, :share(2)),
    (:share(2), :weight(3), none),
    (:share(0), :weight(3), none),
    (:weight(1_000_000 * gram), :weight(1), none),
  )
  expect add_up([a, b]) == sum and add_up([b, a]) == sum
}

test "a culture is flour and water, and flour is dry" {
  stiff = Ingredient { name: "Stiff starter", kind: :culture, water: 375 }
  expect (stiff.flour_content(), stiff.water_content()) == (625, 375)

  rye = Ingredient { name: "Rye", kind: :flour, water: 140 }
  expect (rye.flour_content(), rye.water_content()) == (1000, 0)
}
