// The controls for the grid's rows: each one's menu, and the field that adds another.
import icons { Icon }
import text_search
import widgets/combobox { Combobox }
import widgets/menus { Menu, MenuItem }
import ../rules/figures { exact_percentage }
import ../rules/formula { Ingredient }
import ../rules/ingredients { add_ingredient, remove_ingredient, swap_ingredients }
import ../rules/pantry { Stock }
import ../rules/units { content_as_share }
import ../state
import ./cursor { cell_at, id_of }
import ./ingredient_dialog

pub view IngredientMenu(row: Size, ingredient: Ingredient) {
  <Menu id="ingredient-{row}" class="plain heading-menu" aria-label="{ingredient.name}, options">
    view label() {
      <span class="words">{ingredient.name}</span>
      <span class="make-up">{make_up(ingredient)}</span>
      <Icon name={icons.chevron_down}/>
    }
    <MenuItem on.click={ingredient_dialog.open(row)}>"Name, water and weighing…"</MenuItem>
    if row > 0 {
      <MenuItem disabled={row == 1} on.click={move(row, row - 1)}>"Move up"</MenuItem>
      <MenuItem disabled={row + 1 == state.formula.ingredients.size} on.click={move(row, row + 1)}>
        "Move down"
      </MenuItem>
      <MenuItem on.click={state.change((it, shown) => remove_ingredient(edit it, row, shown))}>
        "Remove"
      </MenuItem>
    }
  </Menu>
}

fn move(from: Size, to: Size) {
  state.change((formula, _) => swap_ingredients(edit formula, from, to))
  Window.focus("ingredient-{to}")
}

fn make_up(ingredient: Ingredient) -> Text {
  water = ingredient.water_content()
  if water == 0 { "" } else { "{exact_percentage(content_as_share(water))}% water" }
}

type Offer = stock(Stock) | own(name: Text)

pub view AddIngredient() {
  var typed = ""
  live offers = offers_for(@typed.trim())

  <Combobox
    aria-label="Add an ingredient"
    placeholder="Add an ingredient…"
    mode={:auto_highlight}
    text={@typed}
    options={@offers}
    on.input={@typed = value}
    on.pick={
      @typed = ""
      add(value)
    }
  >
    view row(offer) {
      match offer {
        :stock(stock) => <span>
          {stock.label} <small class="make-up">{make_up(stock.ingredient())}</small>
        </span>
        :own(name) => "Add “{name}”"
      }
    }
  </Combobox>
}

// Enter adds the first. That's the name that was typed, if the pantry has it. Names that begin with
// what was typed come next, and a name of her own comes last.
fn offers_for(typed: Str) -> List<Offer> {
  folded = text_search.fold(typed)
  found = Stock.all.filter(stock => text_search.contains(stock.label, typed)).sorted_by(stock => {
    name = text_search.fold(stock.label)
    (name != folded, not name.starts_with(folded))
  })

  var offers = found.map(stock => Offer.stock(stock))
  if not typed.is_empty() and not found.any(stock => text_search.fold(stock.label) == folded) {
    offers.push(:own(typed))
  }

  offers
}

// The pantry knows nothing about an ingredient of her own, so its details are asked for.
fn add(offer: Offer) {
  row = state.formula.ingredients.size
  ingredient = match offer {
    :stock(stock) => stock.ingredient()
    :own(name) => Ingredient { name }
  }

  state.change((formula, _) => add_ingredient(edit formula, ingredient))
  if state.formula.ingredients.size == row { return }

  Window.focus(id_of(cell_at(row, :total, :percentage)))
  if offer is :own(_) { ingredient_dialog.open(row) }
}
