// A picture of the batch, with a bun on a tray for each piece.
import ../rules/order { Portion }

const most_drawn = 150
const bun_size = 20

pub view Tray(pieces: Int) {
  live drawn = pieces.clamp(0, most_drawn)

  // The tray stays about two and a half times as wide as it's deep.
  live columns = max(5, (@drawn * 5 / 2).isqrt())

  <figure class="tray">
    <Buns
      count={@drawn}
      columns={@columns}
      label="A tray of {pieces.with_noun("piece", "pieces")}"
    />
    if pieces > @drawn {
      <figcaption>"and {(pieces - @drawn).with_commas()} more"</figcaption>
    }
    if pieces == 0 { <figcaption>"There isn't dough for one piece."</figcaption> }
  </figure>
}

const product_columns = 15
const most_of_a_product = 4 * product_columns

// Each product that's made has rows of its own.
pub view SharedTray(portions: List<Portion>) {
  <div class="tray shared">
    for portion in portions key portion.product.id {
      if portion.made() == 0 { continue }

      (name, pieces) = (portion.product.name, portion.made().with_noun("piece", "pieces"))
      <figure>
        <figcaption>"{name}, {pieces}"</figcaption>
        <Buns
          count={min(portion.made(), most_of_a_product)}
          columns={product_columns}
          label="A tray of {name}"
        />
        if portion.made() > most_of_a_product {
          <small>"and {(portion.made() - most_of_a_product).with_commas()} more"</small>
        }
      </figure>
    }
  </div>
}

view Buns(count: Int, columns: Int, label: Str) {
  live rows = max(1, count.ceil_div(columns))

  <svg viewBox="0 0 {columns * bun_size} {@rows * bun_size}" role="img" aria-label={label}>
    for at in 0..count {
      <g class="bun" transform="translate({at % columns * bun_size} {at / columns * bun_size})">
        <circle class="crust" cx="10" cy="10" r="8.5"/>
        <circle class="crumb" cx="9.6" cy="9.4" r="7"/>
        <circle class="crust" cx="10" cy="10" r="3.9"/>
        <circle class="head" cx="9.6" cy="9.4" r="3.3"/>
      </g>
    }
  </svg>
}
