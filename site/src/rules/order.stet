// The products that are cut from one dough, with the most important first.
import ./formula { max_pieces }
import ./units { Step, gram }

pub const max_products = 8

pub type Wanted = Int where 0 <= it <= max_pieces

// The id only lets a product's fields keep their focus while it's renamed or moved.
pub data Product { key id: Size, name: Text, each: Step = 100 * gram, wanted: Wanted = 0 }

pub fn is_order(products: [Product]) -> Bool {
  2 <= products.size <= max_products
    and 1 <= pieces_wanted(products) <= max_pieces
    and products.all(product => products.count(it => it.id == product.id) == 1)
}

pub fn pieces_wanted(products: [Product]) -> Int { products.sum(it => it.wanted) }

pub fn weight_wanted(products: [Product]) -> Int { products.sum(it => it.wanted * it.each) }

// How many of a product are made toward its number wanted, and how many beyond that.
pub data Portion { product: Product, filled: Size, extra: Size = 0 }

pub fn Portion.made(self) -> Int { @filled + @extra }

pub fn Portion.short(self) -> Int { @product.wanted - @filled }

pub fn Portion.weight(self) -> Int { @made() * @product.each }

pub fn share_out(products: [Product], dough: Size, makes_extra: Bool = true) -> List<Portion> {
  claim result.size == products.size and every at, it in result { it.product == products[at] }
  claim result.sum(it => it.weight()) <= dough

  // Going down the list, each gets as many as what's left makes, up to its number wanted.
  claim every at, it in result {
    it.filled == min(it.product.wanted, (dough - filled_weight(result[..at])) / it.product.each)
  }

  // The rest makes as many extra pieces as it can, of the first product that's wanted.
  claim every at, it in result {
    if makes_extra and products.find_where(product => product.wanted > 0) == at {
      it.extra == (dough - filled_weight(result)) / it.product.each
    } else {
      it.extra == 0
    }
  }

  // A product is only short if all the lower ones, the extra pieces and the spare together wouldn't
  // make one more of it. And with dough for the whole order, none is.
  claim every at, it in result {
    if it.made() < it.product.wanted { dough - filled_weight(result[..at + 1]) < it.product.each }
  }

  claim if dough >= whole_order(products) {
    every it in result { it.filled == it.product.wanted }
  }

  var portions = List<Portion>(), left = dough
  for at, product in products {
    invariant portions.size == at and left == dough - filled_weight(portions) and left >= 0
    invariant every done, it in portions {
      it.product == products[done]
        and it.extra == 0
        and it.filled
          == min(it.product.wanted, (dough - filled_weight(portions[..done])) / it.product.each)
    }

    invariant if dough >= whole_order(products) {
      left >= whole_order(products[at..])
        and every it in portions { it.filled == it.product.wanted }
    }

    invariant portions.sum(it => it.weight()) == dough - left

    filled = min(product.wanted, left / product.each)
    portions.push(Portion { product, filled })
    left -= filled * product.each
  }

  if makes_extra and products.find_where(product => product.wanted > 0) is some(first) {
    portions[first].extra = left / products[first].each
  }

  portions
}

spec fn filled_weight(portions: [Portion]) -> Int {
  portions.sum(it => it.filled * it.product.each)
}

spec fn whole_order(products: [Product]) -> Int { products.sum(it => it.wanted * it.each) }
