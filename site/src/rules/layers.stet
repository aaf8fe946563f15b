// The picture of how the dough is layered. Each stage is a bar, and all of them are to one scale,
// so a stage lies directly above the part of the later one that it becomes.
import ./formula { Formula }
import ./mixes { dough_after, sources }
import ./order { Portion }
import ./plan { Plan }
import ./sheet { Sheet }
import ./units { pure }

pub type Stuff = earlier | flour | water | rest | pieces | lost

pub data Band { stuff: Stuff, label: Text, weight: Int }

// `start` is the weight of the dough that lies to the left of this bar.
pub data Layer { name: Text, start: Int, weight: Int, bands: List<Band> }

pub fn layers_of(plan: Plan) -> List<Layer> {
  sheet = plan.sheet
  var layers = List<Layer>(), added_so_far = 0
  for at, stage in sheet.formula.stages {
    added_so_far += sheet.rows.sum(row => row.stages[at])
    weight = dough_after(sheet, at).weight
    layers.push(Layer {
      name: stage.name,
      start: added_so_far - weight,
      weight,
      bands: bands_of(sheet, at),
    })
  }

  layers.push(on_the_bench(sheet))
  for edit layer in layers { layer.bands.retain(band => band.weight > 0) }
  layers.filter(layer => layer.weight > 0)
}

fn bands_of(sheet: Sheet, stage: Size) -> List<Band> {
  carried = sources(sheet.formula, stage).map(source => Band {
    stuff: :earlier,
    label: sheet.formula.stages[source].name,
    weight: dough_after(sheet, source).weight,
  })

  added = sheet.rows.sum(row => row.stages[stage])
  flour = sheet.rows.sum(row => row.stages[stage] * row.ingredient.flour_content()) / pure
  water = sheet.rows.sum(row => row.stages[stage] * row.ingredient.water_content()) / pure
  carried + [
    Band { stuff: :flour, label: "Flour", weight: flour },
    Band { stuff: :water, label: "Water", weight: water },
    Band { stuff: :rest, label: "The rest", weight: added - flour - water },
  ]
}

fn on_the_bench(sheet: Sheet) -> Layer {
  var bands = sheet.portions()
    .map(it => Band { stuff: :pieces, label: label_of(it, sheet.formula), weight: it.weight() })

  bands.push(Band {
    stuff: :lost,
    label: "Lost or spare",
    weight: sheet.lost_in_bowl() + sheet.spare(),
  })

  Layer { name: "On the bench", start: 0, weight: sheet.dough().weight, bands }
}

fn label_of(portion: Portion, formula: Formula) -> Text {
  if formula.has_products() { return portion.product.name }
  portion.made().with_noun("piece", "pieces")
}
