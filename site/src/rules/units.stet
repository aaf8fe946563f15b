// The units that the rules count in. They are all whole numbers, so every sum is exact.

pub const gram = 1000
pub const kilogram = 1000 * gram
pub const max_weight = 1000 * kilogram

// A weight in milligrams.
pub type Weight = Int where 0 <= it <= max_weight

// A weight that can't be nothing, such as that of one egg or one step of a scale.
pub type Step = Int where 1 <= it <= max_weight

pub const percent = 10_000
pub const whole = 100 * percent
pub const max_share = 10 * whole

// A percentage, in millionths of the whole.
pub type Share = Int where 0 <= it <= max_share

// How much of an ingredient is flour or water, in thousandths. A weight times a Content is in
// micrograms, and the flour and water in a dough are counted in those.
pub type Content = Int where 0 <= it <= pure

pub const pure = 1000

pub fn content_as_share(content: Content) -> Share { content * (whole / pure) }

// Returns `share` of `weight`, rounded down to a milligram.
pub fn share_of(weight: Weight, share: Share) -> Int { weight * share / whole }

// Returns `part` as a share of `all`, to the nearest millionth, or none if `all` is nothing.
pub fn as_share(part: Int, all: Int) -> Int? {
  claim if result is some(share) { is_share(share, part, all) } else { has_no_share(part, all) }

  if all <= 0 { return none }
  part.mul_div(whole, all, :half_up)
}

pub spec fn is_share(share: Int, part: Int, all: Int) -> Bool {
  all > 0 and 2 * (share * all - part * whole).abs() <= all
}

// There is nothing to take a share of, or the share would overflow.
pub spec fn has_no_share(part: Int, all: Int) -> Bool {
  all <= 0 or (part * whole).abs() > Int.max_value() * all
}

expect share_of(2 * kilogram, 18_500) == 37 * gram
expect as_share(1, 3) == 333_333 and as_share(2, 3) == 666_667
expect as_share(5, 0) is none
