// Makes any run of the changes in changes.tests, and holds every result to checks.tests.
import ./changes { Change, Reorder, Sample, make, reorder, sets_batch }
import ./checks { check, check_all_of_it }
import ./helpers { saturday, with_order }
import ./model { grows_with_flour, has_size }
import ./samples
import ./units { gram }

test "the brief's rules hold after any run of changes" (
  sample: Sample,
  scale: Scale,
  changes: List<Change>,
) {
  set_time_limit(120s)
  var formula = sample.formula()
  for change in changes {
    make(edit formula, change, scale) catch _ { continue }
    expect has_size(formula)
    check_all_of_it(formula, scale)
    check(formula, scale)
  }
}

test "the same rules and an order's own hold after any run of changes to its products" (
  is_brioche: Bool,
  scale: Scale,
  changes: List<Reorder>,
) {
  set_time_limit(120s)
  loaves = with_order(samples.country_loaf(), [("Loaves", 900, 8), ("Rolls", 70, 30)])
  var formula = if is_brioche { saturday() } else { loaves }
  for change in changes {
    reorder(edit formula, change, scale) catch _ { continue }
    expect has_size(formula)
    check_all_of_it(formula, scale)
    check(formula, scale)
  }
}

test "a second product changes no weight, whatever was done to the formula first" (
  sample: Sample,
  scale: Scale,
  changes: List<Change>,
) {
  set_time_limit(120s)
  var formula = sample.formula()
  for change in changes {
    make(edit formula, change, scale) catch _ { continue }
    check_second_product(formula, scale)
  }
}

test "a second product only moves a scarce batch up to the order's own, on the finest scale" {
  for tenths in 10_000..10_500 {
    scarce = Formula { ..samples.brioche(), batch: :scarce(0, tenths * 100), piece_weight: gram }
    check_second_product(scarce, :tenth)
  }
}

fn check_second_product(formula: Formula, scale: Scale) {
  :ready(before) = work_out(formula, scale) else return

  // The first product wants at least one piece, and gets it if there's what that takes.
  if before.sheet.pieces() == 0 { return }

  var shared = copy formula
  reorder(edit shared, :add, scale)
  :ready(after) = work_out(shared, scale) else panic("it was refused")

  // A scarce batch is at least the order's own. That can only be the larger where typed weights
  // made up the pieces, or where a tenth of a gram more flour loses a gram more in the bowl.
  has_weights =
    formula.ingredients.any(row => row.amounts().any(it => it is :weight(1..) | :counted(_)))
  if formula.batch is :scarce(_, _)
      and (has_weights or scale.step < gram)
      and after.sheet.basis > before.sheet.basis {
    expect after.sheet.basis == size_batch(Formula { ..shared, batch: :order }, scale).basis
    return
  }

  expect after.sheet.rows.map(it => it.stages) == before.sheet.rows.map(it => it.stages)
  expect after.sheet.pieces() == before.sheet.pieces()
}

test "what's scarce sets the batch for as long as it can, unless another figure is typed for that" (
  sample: Sample,
  which: u8,
  changes: List<Change>,
) {
  set_time_limit(120s)
  var formula = sample.formula()
  name = copy formula.ingredients[which % formula.ingredients.size].name
  make(edit formula, :run_short(which, 500), :one)
  for change in changes {
    if sets_batch(change, formula) { continue }

    make(edit formula, change, :one) catch _ { continue }
    row = formula.ingredients.find_where(it => it.name == name) else return
    if not grows_with_flour(formula, row) { return }
    expect formula.batch is :scarce(scarce, _) and scarce == row
  }
}

// A formula from a file can be anything that its type allows.
test "the brief's rules hold for any formula" (formula: Formula, scale: Scale) {
  check(formula, scale)
}
