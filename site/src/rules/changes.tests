// The changes that the page offers, as values that a test can draw at random.
import ./all_of_it { follow_totals }
import ./entries { clear, enter, fix_batch, set_hydration }
import ./figures { Declined }
import ./formula { Formula, Scale }
import ./helpers { column_of }
import ./ingredients { add_ingredient, describe_ingredient, remove_ingredient, swap_ingredients }
import ./outcome { work_out }
import ./pantry { Stock }
import ./products { add_product, end_shortage, move_product, remove_product }
import ./products { set_product_weight, set_wanted }
import ./samples
import ./stages { add_stage, remove_stage }
import ./units { Weight, gram, percent }

pub type Sample = brioche | country_loaf | blank

pub fn Sample.formula(self) -> Formula {
  match self {
    :brioche => samples.brioche()
    :country_loaf => samples.country_loaf()
    :blank => samples.blank()
  }
}

// Rows and columns wrap around, so that any number names one.
pub type Change =
  | type_grams(row: u8, column: u8, grams: u16)
  | type_percent(row: u8, column: u8, percentage: u8)
  | type_all(row: u8, stage: u8)
  | empty(row: u8, column: u8)
  | hydrate(percentage: u8)
  | fix_pieces(count: u8)
  | run_short(row: u8, grams: u16)
  | release
  | keep_back(grams: u8)
  | lose(tenths: u8)
  | add_row(Stock)
  | remove_row(row: u8)
  | describe_row(row: u8, stock: Stock)
  | move_row(row: u8)
  | add_column(before: u8)
  | remove_column(stage: u8)
  | skip_to_final(stage: u8)

pub fn make(edit formula: Formula, change: Change, scale: Scale) fails Declined {
  shown = work_out(formula, scale).sheet()
  (rows, stages) = (formula.ingredients.size, formula.stages.size)
  columns = stages + 1
  match change {
    :type_grams(row, column, grams) => enter(
      edit formula,
      row % rows,
      column_of(column % columns),
      :weight(Int(grams) * gram),
      shown,
    )
    :type_percent(row, column, share) => enter(
      edit formula,
      row % rows,
      column_of(column % columns),
      :share(Int(share) * percent),
      shown,
    )
    :type_all(row, stage) => if stages > 1 and shown is some(sheet) {
      (line, at) = (sheet.rows[row % rows], stage % (stages - 1))
      weight = Weight.of(line.stages[at] + line.in_final()) else return
      enter(edit formula, row % rows, :stage(at), :weight(weight), shown)
    }
    :empty(row, column) => clear(edit formula, row % rows, column_of(column % columns), shown)
    :hydrate(share) => set_hydration(edit formula, Int(share) * percent, shown)
    :fix_pieces(count) => if formula.has_products() {
      set_wanted(edit formula, 0, Int(count) + 1, shown)
    } else {
      fix_batch(edit formula, :pieces(Int(count) + 1), shown)
    }
    :run_short(row, grams) => fix_batch(edit formula, :scarce(row % rows, Int(grams) * gram), shown)
    :release => end_shortage(edit formula, shown)
    :keep_back(grams) => formula.kept_back = Int(grams) * gram
    :lose(tenths) => formula.bowl_loss = Int(tenths) * percent / 10
    :add_row(stock) => add_ingredient(edit formula, stock.ingredient())
    :remove_row(row) => if row % rows > 0 { remove_ingredient(edit formula, row % rows, shown) }
    :describe_row(row, stock) =>
      describe_ingredient(edit formula, row % rows, stock.ingredient(), scale, shown)
    :move_row(row) => if row % rows > 1 {
      swap_ingredients(edit formula, row % rows, row % rows - 1)
    }
    :add_column(before) => add_stage(edit formula, before % stages)
    :remove_column(stage) => if stages > 1 {
      remove_stage(edit formula, stage % (stages - 1), shown)
    }
    :skip_to_final(stage) => formula.stages[stage % stages].skips_to_final = true
  }

  follow_totals(edit formula, scale)
}

// Whether a change types another figure that sets the batch, or lets go of the one that does.
pub fn sets_batch(change: Change, formula: Formula) -> Bool {
  match change {
    :fix_pieces(_) | :run_short(_, _) | :release => true
    :type_grams(row, number, _) | :empty(row, number) => {
      column = column_of(number % (formula.stages.size + 1))
      row % formula.ingredients.size == 0
        and (column == :total or column == :stage(formula.final_stage()))
    }
    else => false
  }
}

pub type Reorder =
  | add
  | remove(at: u8)
  | to_top(at: u8)
  | want(at: u8, count: u8)
  | weigh(at: u8, grams: u8)
  | short_of(row: u8, percentage: u8)  // That's of what the batch uses, from 85% to 105%.
  | other(Change)

pub fn reorder(edit formula: Formula, change: Reorder, scale: Scale) fails Declined {
  (shown, count) = (work_out(formula, scale).sheet(), formula.products.size)
  match change {
    :other(other) => return make(edit formula, other, scale)
    :short_of(number, percentage) => {
      row = number % formula.ingredients.size
      used = shown?.rows[row].to_weigh() else 0
      on_hand = Weight.of(used * (85 + Int(percentage) % 21) / 100) else return
      fix_batch(edit formula, :scarce(row, on_hand), shown)
    }
    :add => add_product(edit formula, shown?.pieces())
    _ if count == 0 => add_product(edit formula, shown?.pieces())
    :remove(at) => remove_product(edit formula, at % count, shown)
    :to_top(at) => move_product(edit formula, at % count, 0)
    :want(at, wanted) => set_wanted(edit formula, at % count, wanted, shown)
    :weigh(at, grams) =>
      set_product_weight(edit formula, at % count, (Int(grams) + 1) * gram, shown)
  }

  follow_totals(edit formula, scale)
}
