// A picture of the batch, with a bun on a tray for each piece.

const most_drawn = 150
const bun_size = 20

pub view Tray(pieces: Int) {
  live drawn = pieces.clamp(0, most_drawn)

  // The tray stays about two and a half times as wide as it's deep.
  live columns = max(5, (@drawn * 5 / 2).isqrt())
  live rows = max(1, @drawn.ceil_div(@columns))

  <figure class="tray">
    <svg
      viewBox="0 0 {@columns * bun_size} {@rows * bun_size}"
      role="img"
      aria-label="A tray of {pieces.with_noun("piece", "pieces")}"
    >
      for at in 0..@drawn {
        <g class="bun" transform="translate({at % @columns * bun_size} {at / @columns * bun_size})">
          <circle class="crust" cx="10" cy="10" r="8.5"/>
          <circle class="crumb" cx="9.6" cy="9.4" r="7"/>
          <circle class="crust" cx="10" cy="10" r="3.9"/>
          <circle class="head" cx="9.6" cy="9.4" r="3.3"/>
        </g>
      }
    </svg>
    if pieces > @drawn {
      <figcaption>"and {(pieces - @drawn).with_commas()} more"</figcaption>
    }
    if pieces == 0 { <figcaption>"There isn't dough for one piece."</figcaption> }
  </figure>
}
