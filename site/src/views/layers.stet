// Draws how each stage becomes part of the next.
import ../rules/figures { percentage, whole_grams }
import ../rules/layers { Band, Stuff, layers_of }
import ../rules/mixes { flour_before_final }
import ../rules/plan { Plan }
import ../rules/readout { share_of_flour }
import ../rules/units { pure }

pub view Layers(plan: Plan) {
  live all = plan.sheet.dough().weight
  live early_flour = share_of_flour(flour_before_final(plan.sheet), plan.sheet)

  <section class="layers">
    <header>
      <h2>"How the layers build up"</h2>
      if @early_flour > 0 {
        <p class="muted">
          "{percentage(@early_flour)}% of the flour goes in before the final mix."
        </p>
      }
    </header>
    for at, layer in layers_of(plan) key at {
      <div class="layer">
        <span class="layer-name">{layer.name}</span>
        <div class="bar">
          <span class="gap" style.width="{width_of(layer.start, @all)}%"></span>
          for position, band in layer.bands key position { <BandView band={band} all={@all}/> }
        </div>
      </div>
    }
    <ul class="key">
      for stuff in Stuff.all {
        <li><span class="swatch stuff-{stuff.name}"></span>{key_for(stuff)}</li>
      }
    </ul>
  </section>
}

view BandView(band: Band, all: Int) {
  live words = "{band.label}, {whole_grams(band.weight * pure)} g"

  <span
    class="band stuff-{band.stuff.name}"
    style.width="{width_of(band.weight, all)}%"
    role="img"
    tabindex="0"
    aria-label={@words}
    data-tip={@words}
  >
    <span>{band.label}</span>
  </span>
}

// A percentage of the picture's width, to two decimals.
fn width_of(weight: Int, all: Int) -> F64 { F64(weight * 10_000 / all) / 100.0 }

table key_for(stuff: Stuff) -> Str {
  :earlier => "An earlier stage"
  :flour   => "Flour"
  :water   => "Water, from any source"
  :rest    => "The rest"
  :pieces  => "Pieces"
  :lost    => "Lost or spare"
}
