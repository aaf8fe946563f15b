// Common ingredients, with the water that they typically hold.
import ./formula { Ingredient, Kind, Weighing }
import ./units { Content, gram }

pub table Stock | label: Str          | kind: Kind | water: Content | weighing: Weighing {
  bread_flour   | "Bread flour"       | :flour     | 0              | :main_scale
  plain_flour   | "Plain flour"       | :flour     | 0              | :main_scale
  whole_wheat   | "Whole wheat flour" | :flour     | 0              | :main_scale
  rye           | "Rye flour"         | :flour     | 0              | :main_scale
  spelt         | "Spelt flour"       | :flour     | 0              | :main_scale
  semolina      | "Semolina"          | :flour     | 0              | :main_scale
  ripe_starter  | "Ripe starter"      | :culture   | 500            | :main_scale
  stiff_starter | "Stiff starter"     | :culture   | 333            | :main_scale
  tap_water     | "Water"             | :other     | 1000           | :main_scale
  milk          | "Whole milk"        | :other     | 870            | :main_scale
  buttermilk    | "Buttermilk"        | :other     | 900            | :main_scale
  cream         | "Cream"             | :other     | 580            | :main_scale
  yogurt        | "Yogurt"            | :other     | 850            | :main_scale
  eggs          | "Eggs"              | :other     | 750            | :whole_units("egg", 50 * gram)
  yolks         | "Egg yolks"         | :other     | 500            | :whole_units("yolk", 18 * gram)
  whites        | "Egg whites"        | :other     | 880            | :whole_units("white", 32 * gram)
  butter        | "Butter"            | :other     | 160            | :main_scale
  olive_oil     | "Olive oil"         | :other     | 0              | :main_scale
  sugar         | "Sugar"             | :other     | 0              | :main_scale
  honey         | "Honey"             | :other     | 170            | :main_scale
  milk_powder   | "Milk powder"       | :other     | 30             | :main_scale
  salt          | "Salt"              | :other     | 0              | :fine_scale
  instant_yeast | "Instant yeast"     | :other     | 0              | :fine_scale
  fresh_yeast   | "Fresh yeast"       | :other     | 700            | :fine_scale
  malt          | "Diastatic malt"    | :other     | 0              | :fine_scale
}

pub fn Stock.ingredient(self) -> Ingredient {
  Ingredient { name: @label, kind: @kind, water: @water, weighing: @weighing }
}
