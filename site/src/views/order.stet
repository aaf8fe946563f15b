// The list of products, with what's wanted of each and what's made.
import icons { Icon }
import extra/sortable { Sortable }
import ../rules/figures { Declined, grams, read_some_weight, read_wanted }
import ../rules/formula { Formula }
import ../rules/order { Portion, Product }
import ../rules/products { add_product, move_product, remove_product, rename_product }
import ../rules/products { set_product_weight, set_wanted }
import ../rules/sheet { Sheet }
import ../state
import ./figure { Figure }

pub view Order() {
  <p class="muted">"The most important product comes first."</p>
  <Sortable
    class="products"
    items={state.formula.products}
    id={product => product.id}
    name={product => product.name}
    label="Products"
    by_handle_only
    on.move={change(value.id, (it, at, _) => move_product(edit it, at, value.to.index))}
  >
    view row(product) { <ProductRow product={product}/> }
  </Sortable>
}

// A figure may be kept after its row has moved or gone, so the row is found by its id.
fn change(id: Size, make_change: fn(edit Formula, Size, Sheet?) fails Declined) {
  state.change((formula, shown) => {
    at = formula.products.find_where(it => it.id == id) else return
    make_change(edit formula, at, shown)
  })
}

view ProductRow(product: Product) {
  live portion = state.plan?.sheet.portions().first_where(it => it.product.id == product.id)

  <div class="product">
    <div class="heading">
      <input
        id="product-{product.id}"
        aria-label="{product.name}, name"
        autocomplete="off"
        value={product.name}
        on.change={change(product.id, (it, at, _) => rename_product(edit it, at, value))}
      />
      <button class="ghost icon" aria-label="Remove {product.name}" on.click={remove(product.id)}>
        <Icon name={icons.x}/>
      </button>
    </div>
    <Field
      label="{product.name}, wanted"
      unit="wanted"
      text={product.wanted.with_commas()}
      on.enter={change(
        product.id,
        (it, at, shown) => set_wanted(edit it, at, read_wanted(value), shown),
      )}
    />
    <Field
      label="{product.name}, each piece"
      unit="g each"
      text={grams(product.each)}
      on.enter={change(
        product.id,
        (it, at, shown) => set_product_weight(edit it, at, read_some_weight(value), shown),
      )}
    />
    if @portion is some(cut) and cut.made() != product.wanted { <Made portion={cut}/> }
  </div>
}

view Field(label: Str, unit: Str, text: Str, on.enter: Text) {
  <label class="with-unit">
    <Figure aria-label={label} text={text} is_typed on.enter={on.enter(value)}/>
    <span class="unit wordy" aria-hidden="true">{unit}</span>
  </label>
}

view Made(portion: Portion) {
  <p class="made" class.short={portion.short() > 0}>
    if portion.short() > 0 {
      <Icon name={icons.triangle_alert}/>
      "{portion.made().with_commas()} made, {portion.short().with_commas()} short"
    } else {
      "{portion.made().with_commas()} made, {portion.extra.with_commas()} extra"
    }
  </p>
}

fn remove(id: Size) {
  count = state.formula.products.size
  change(id, (formula, at, shown) => remove_product(edit formula, at, shown))
  if state.formula.products.size < count { Window.focus("add-product") }
}

pub view AddProduct(shown_pieces: Int?) {
  <button id="add-product" class="ghost small" on.click={add(shown_pieces)}>
    <Icon name={icons.plus}/>"Add a product"
  </button>
}

fn add(shown_pieces: Int?) {
  count = state.formula.products.size
  state.change((formula, _) => add_product(edit formula, shown_pieces))
  if state.formula.products.size > count and state.formula.products.last() is some(added) {
    Window.focus("product-{added.id}")
  }
}
