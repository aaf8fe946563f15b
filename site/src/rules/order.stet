// Several products that are cut from one dough, with the most important first.
import ./formula { max_pieces }
import ./units { Step, gram }

pub const max_products = 8

pub type Wanted = Int where 0 <= it <= max_pieces

// The id only lets a product's fields keep their focus while it's renamed or moved.
pub data Product { key id: Size, name: Text, each: Step = 100 * gram, wanted: Wanted = 0 }

pub fn is_order(products: [Product]) -> Bool {
  2 <= products.size <= max_products
    and 1 <= pieces_wanted(products) <= max_pieces
    and products.all(product => products.count(it => it.id == product.id) == 1)
}

pub fn pieces_wanted(products: [Product]) -> Int { products.sum(it => it.wanted) }

pub fn weight_wanted(products: [Product]) -> Int { products.sum(it => it.wanted * it.each) }
