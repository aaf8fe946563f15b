// The dialog for what an ingredient is called, what it's made of and how it's weighed.
import widgets/dialog { AlertDialog }
import ../rules/figures { Declined, exact_percentage, grams, read_content, read_some_weight }
import ../rules/formula { Formula, Ingredient, Kind, Weighing }
import ../rules/ingredients { describe_ingredient }
import ../rules/names { read_name }
import ../rules/units { content_as_share }
import ../state

// The row that is being described, and the formula as it was when the dialog opened.
var opened: (Size, Formula)? = none

pub fn open(row: Size) { @opened = (row, state.formula) }

pub view IngredientDialog() {
  // If another tab changes the formula, the row may no longer be the same ingredient.
  task close_if_changed {
    restart on state.formula

    if @opened?.1 != state.formula { @opened = none }
  }

  if @opened is some((row, formula)) {
    <AlertDialog aria-label="Ingredient" on.close={@opened = none}>
      <Details row={row} ingredient={formula.ingredients[row]}/>
    </AlertDialog>
  }
}

table Method  | label: Str {
  main_scale  | "On the main scale"
  fine_scale  | "On a fine scale, to 0.1 g"
  whole_units | "Counted out whole, like eggs"
}

table label_of(kind: Kind) -> Str {
  :flour   => "All flour"
  :culture => "Flour and water, like a ripe starter"
  :other   => "No flour"
}

// The form's fields, as they were typed.
data Entries { name: Text, kind: Kind, water: Text, method: Method, noun: Text, each: Text }

fn entries_for(ingredient: Ingredient) -> Entries {
  (method, noun, each) = match ingredient.weighing {
    :main_scale => (Method.main_scale, "egg", "50")
    :fine_scale => (Method.fine_scale, "egg", "50")
    :whole_units(noun, each) => (Method.whole_units, noun, grams(each))
  }

  water = exact_percentage(content_as_share(ingredient.water))
  Entries { name: ingredient.name, kind: ingredient.kind, water, method, noun, each }
}

fn Entries.read(self) -> Ingredient fails Declined {
  weighing: Weighing = match @method {
    :main_scale => :main_scale
    :fine_scale => :fine_scale
    :whole_units => :whole_units(read_name(@noun), read_some_weight(@each))
  }

  water = if @kind == :flour or @water.is_blank() { 0 } else { read_content(@water) }
  Ingredient { name: read_name(@name), kind: @kind, water, weighing }
}

view Details(row: Size, ingredient: Ingredient) {
  var entries = entries_for(ingredient)
  var problem = ""

  fn save() {
    details = @entries.read() catch declined {
      @problem = declined.reason
      return
    }

    scale = state.book.scale
    state.change((formula, shown) => describe_ingredient(edit formula, row, details, scale, shown))
    @opened = none
  }

  <form on.submit={save()}>
    <h2>{ingredient.name}</h2>
    <label>"Name" <input value={edit @entries.name}/></label>
    if row == 0 {
      <p class="muted">"This is the main flour, which makes all the flour up to 100%."</p>
    } else {
      <label>
        "Flour in it"
        <select value={edit @entries.kind}>
          for kind in Kind.all { <option value={kind.name}>{label_of(kind)}</option> }
        </select>
      </label>
    }
    if @entries.kind != :flour {
      <label>
        "Water in it, %"
        <input aria-label="Water in it, %" inputmode="decimal" value={edit @entries.water}/>
        <small>"This counts toward the hydration. Milk is about 87, and eggs are 75."</small>
      </label>
    }
    <WeighingFields entries={edit @entries} can_count={row > 0}/>
    if not @problem.is_empty() { <p class="alert danger" role="alert">{@problem}</p> }
    <footer>
      <button type="button" on.click={@opened = none}>"Cancel"</button>
      <button class="primary">"Save"</button>
    </footer>
  </form>
}

view WeighingFields(edit entries: Entries, can_count: Bool) {
  <label>
    "Weighed"
    <select value={edit @entries.method}>
      for method in Method.all {
        if can_count or method != :whole_units {
          <option value={method.name}>{method.label}</option>
        }
      }
    </select>
  </label>
  if @entries.method == :whole_units {
    <label>"One is called" <input value={edit @entries.noun}/></label>
    <label>
      "One weighs, g"
      <input aria-label="One weighs, g" inputmode="decimal" value={edit @entries.each}/>
      <small>"Weigh it without its shell. It's taken to the nearest 0.1 g."</small>
    </label>
  }
}
