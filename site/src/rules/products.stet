// Adds, changes, moves and removes a formula's products.
import ./entries { fix_batch, release_batch }
import ./figures { Declined }
import ./formula { Batch, Formula, max_pieces }
import ./names { distinct_name, new_name }
import ./order { Product, Wanted, max_products, pieces_wanted, weight_wanted }
import ./sheet { Sheet }
import ./units { Step }

// `shown_pieces` is what the page shows for the pieces, which matters if this is the second
// product.
pub fn add_product(edit formula: Formula, shown_pieces: Int?) {
  if formula.products.size == max_products {
    fail Declined { reason: "A formula can have at most {max_products} products." }
  }

  var products = copy formula.products
  if products.is_empty() {
    wanted = (shown_pieces else 0).clamp(1, max_pieces)
    products.push(Product { id: 0, name: "Pieces", each: formula.piece_weight, wanted })
  }

  var id = 0
  while products.any(it => it.id == id) { id += 1 }
  products.push(Product { id, name: distinct_name("New product", products.map(it => it.name)) })
  batch: Batch = if formula.has_fixed_pieces() { :order } else { formula.batch }
  formula = Formula { ..formula, batch, products }
}

pub fn rename_product(edit formula: Formula, at: Size, text: Str) {
  formula.products[at].name = new_name(text, at, formula.products.map(it => it.name))
}

pub fn move_product(edit formula: Formula, from: Size, to: Size) {
  var products = copy formula.products
  products.insert(to, products.remove(from))
  formula.products = products
}

pub fn set_product_weight(edit formula: Formula, at: Size, each: Step, shown: Sheet?) {
  var products = copy formula.products
  products[at].each = each
  reorder(edit formula, products, shown)
}

// What's scarce stays scarce, so that one product can be traded for another.
pub fn set_wanted(edit formula: Formula, at: Size, wanted: Wanted, shown: Sheet?) {
  var products = copy formula.products
  products[at].wanted = wanted
  check_total(products)
  if formula.batch is not :scarce(_, _) { fix_batch(edit formula, :order, shown) }
  formula.products = products
}

pub fn remove_product(edit formula: Formula, at: Size, shown: Sheet?) {
  var products = copy formula.products
  _ = products.remove(at)
  check_total(products)
  reorder(edit formula, products, shown)
}

// There is no longer a shortage, so the order sets the batch again, or else the main flour does.
pub fn end_shortage(edit formula: Formula, shown: Sheet?) {
  if not formula.has_products() { return release_batch(edit formula, shown) }
  fix_batch(edit formula, :order, shown)
}

fn check_total(products: [Product]) fails Declined {
  total = pieces_wanted(products)
  if total == 0 {
    fail Declined { reason: "An order needs at least one piece." }
  }

  if total > max_pieces {
    fail Declined {
      reason: "An order can have at most {max_pieces.with_commas()} pieces, "
        + "and that would make {total.with_commas()}.",
    }
  }
}

// If the order sets the batch, a heavier or a lighter one means more or less of everything.
fn reorder(edit formula: Formula, take products: List<Product>, shown: Sheet?) {
  if formula.batch == :order and weight_wanted(products) != formula.ordered_weight() {
    fix_batch(edit formula, :order, shown)
  }

  if products is [only] {
    batch: Batch = if formula.batch == :order { :pieces(only.wanted) } else { formula.batch }
    formula = Formula { ..formula, batch, piece_weight: only.each, products: [] }
  } else {
    formula.products = products
  }
}
