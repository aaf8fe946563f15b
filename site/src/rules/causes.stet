// Says why a formula is refused, in the chef's own names for things.
import ./figures { exact_percentage, grams, percentage, whole_grams }
import ./formula { Formula, fine_step }
import ./outcome { Outcome }
import ./readout { share_of_flour }
import ./row { Row }
import ./sheet { Sheet }
import ./sizing { NoBatch }
import ./unrounded { shortages }
import ./units { Share }

// A change that would end the refusal.
pub type Remedy = raise_total(row: Size) | raise_hydration(row: Size) | keep_none

pub data Cause { title: Text, detail: Text, remedy: Remedy? = none }

pub fn cause_of(formula: Formula, outcome: Outcome) -> Cause? {
  match outcome {
    :ready(_) => none
    :refused(sheet, :negative(row)) => negative_addition(sheet, row)
    :refused(sheet, :negative_unrounded(row)) => hidden_by_rounding(sheet, row)
    :refused(_, :nothing_to_keep) => Cause {
      title: "There is nothing to keep back",
      detail: "{grams(formula.kept_back)} g is to be kept back from {formula.stages[0].name}, which is empty.",
      remedy: :keep_none,
    }
    :no_batch(reason) => no_batch(formula, reason)
  }
}

fn negative_addition(sheet: Sheet, at: Size) -> Cause {
  row = sheet.rows[at]
  Cause {
    title: would_need(sheet, at, row.in_final()),
    detail: match row.ingredient.closing {
      :hydration(hydration) => too_wet(sheet, at, hydration)
      _ if at == 0 and row.total < 0 => too_much_flour(sheet)
      else => "{already_in(sheet, row)}, but the whole dough calls for only {grams(row.total)} g."
    },
    remedy: remedy_for(sheet, at),
  }
}

// The grid shows no negative weight here, so this says what's wrong with the figures themselves.
fn hidden_by_rounding(sheet: Sheet, at: Size) -> Cause {
  ingredient = sheet.rows[at].ingredient
  excess = match ingredient.closing {
    :hydration(hydration) => "The other ingredients and the earlier stages bring more water than a hydration of {exact_percentage(hydration)}% allows."
    _ if at == 0 => "The earlier stages and any other flours come to over 100% of the flour."
    else => "The earlier stages ask for more {ingredient.name} than the whole dough does."
  }

  Cause {
    title: would_need(sheet, at, -shortages(sheet.formula, sheet.basis)[at].round_up(fine_step)),
    detail: "{excess} Rounding only happens to hide that at this size.",
    remedy: remedy_for(sheet, at),
  }
}

fn would_need(sheet: Sheet, at: Size, weight: Int) -> Text {
  final = sheet.formula.stages[sheet.formula.final_stage()]
  "{final.name} would need {grams(weight)} g of {sheet.rows[at].ingredient.name}"
}

fn remedy_for(sheet: Sheet, at: Size) -> Remedy? {
  match sheet.rows[at].ingredient.closing {
    :hydration(_) => :raise_hydration(at)
    _ if at == 0 => none
    else => :raise_total(at)
  }
}

fn already_in(sheet: Sheet, row: Row) -> Text {
  var names = List<Text>()
  early = row.stages[..sheet.formula.final_stage()]
  for stage, weight in early {
    if weight > 0 { names.push(sheet.formula.stages[stage].name) }
  }

  "There is already {grams(early.sum())} g of {row.ingredient.name} in {listed(names)}"
}

fn too_much_flour(sheet: Sheet) -> Text {
  others = sheet.rows[1..].filter(row => row.flour > 0)
  share = percentage(share_of_flour(others.sum(row => row.flour), sheet))
  "The flour from {names_of(others)} already comes to {share}%, and all the flour is only 100%."
}

fn too_wet(sheet: Sheet, at: Size, hydration: Share) -> Text {
  liquid = sheet.rows[at]
  wet = sheet.rows.filter(row => row.water > 0 and row.ingredient.closing is not :hydration(_))
  allowed = whole_grams(sheet.dough().water)

  var sentences = List<Text>()
  sentences.push("A hydration of {exact_percentage(hydration)}% allows {allowed} g of water.")
  if not wet.is_empty() {
    sentences.push("{whole_grams(wet.sum(row => row.water))} g comes with {names_of(wet)}.")
  }

  if liquid.stages.any(weight => weight > 0) { sentences.push("{already_in(sheet, liquid)}.") }

  sentences.join(" ")
}

fn no_batch(formula: Formula, reason: NoBatch) -> Cause {
  match (reason, formula.batch) {
    (:too_scarce(row), _) => Cause {
      title: "There isn't enough {formula.ingredients[row].name}",
      detail: "Even the smallest batch needs more than you have.",
    }
    (:outweighs_flour(row), _) => Cause {
      title: "There is far too much {formula.ingredients[row].name}",
      detail: "A weight that was typed for it is over ten times all the flour in this batch.",
    }
    (:out_of_reach, :scarce(row, _)) => Cause {
      title: "{formula.ingredients[row].name} can't set the batch",
      detail: "Even 1,000 kg of flour wouldn't use it up. Give it a percentage, or "
        + if formula.has_products() {
          "choose “nothing” under “Short of”."
        } else {
          "type the pieces."
        },
    }
    (:out_of_reach, :pieces(_) | :order) => Cause {
      title: "This batch is too large",
      detail: "It would take over 1,000 kg of flour.",
    }
    (:out_of_reach, _) => Cause {
      title: "There is no room for that much {formula.ingredients[0].name}",
      detail: "The other flours and the earlier stages leave too little, even with 1,000 kg in all.",
    }
  }
}

// Names whatever was asked for and has been rounded away, as a little yeast may be.
pub fn rounded_away(sheet: Sheet) -> List<Text> {
  var found = List<Text>()
  for at, row in sheet.rows {
    if row.asked > 0 and row.total == 0 {
      found.push(row.ingredient.name)
      continue
    }

    has_typed_final = at > 0 and row.ingredient.closing is :final(_)
    typed = if has_typed_final { row.ingredient.amounts() } else { row.ingredient.early }
    for stage, amount in typed {
      if amount.weight_at(sheet.basis) > 0 and row.stages[stage] == 0 {
        found.push("{row.ingredient.name} in {sheet.formula.stages[stage].name}")
      }
    }
  }

  found
}

fn names_of(rows: [Row]) -> Text { listed(rows.map(row => row.ingredient.name)) }

pub fn listed(names: [Text]) -> Text {
  last = names.last() else return ""
  if names.size == 1 { last } else { "{names[..names.size - 1].join(", ")} and {last}" }
}
