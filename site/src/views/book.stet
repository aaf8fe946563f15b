// The list of saved formulas, and the ways to add to it.
import browser
import fields
import icons { Icon }
import json
import uploads { FileButton }
import extra/data_table
import widgets/dialog
import ../rules/figures { Declined, grams, percentage }
import ../rules/formula { Formula, Scale }
import ../rules/outcome { work_out }
import ../rules/samples
import ../rules/sheet { Sheet }
import ../rules/units { as_share }
import ../state
import ./top_bar

// The figures are none for a formula that is refused.
data Summary { at: Size, name: Text, stages: Text, pieces: Int?, hydration: Int?, dough: Int? }

Summary is fields.Fields

fn summary_of(at: Size, formula: Formula, scale: Scale) -> Summary {
  sheet: Sheet? = if work_out(formula, scale) is :ready(plan) { plan.sheet } else { none }
  dough = sheet?.dough()
  Summary {
    at,
    name: formula.name,
    stages: formula.stages.map(stage => stage.name).join(", "),
    pieces: sheet?.pieces(),
    hydration: if dough is some(mixed) { as_share(mixed.water, mixed.flour) } else { none },
    dough: dough?.weight,
  }
}

pub view FormulaBook() {
  live summaries = List.filled_by(
    state.book.formulas.size,
    at => summary_of(at, state.book.formulas[at], state.book.scale),
  )
  live columns = [
    data_table.column("name", "Formula"),
    data_table.column("stages", "Stages", sortable: false),
    data_table.column("pieces", "Pieces", width: 130, numeric: true, searchable: false),
    data_table.column("hydration", "Hydration", width: 130, numeric: true, searchable: false),
    data_table.column("dough", "Dough", width: 130, numeric: true, searchable: false),
    data_table.actions_column("Copy or delete", width: 104),
  ]
  live table = data_table.table(@summaries, summary => "{summary.at}", @columns, is_paged: false)

  <div class="book-controls">
    <data_table.Search table={@table} label="Search the formulas"/>
    <FileButton class="ghost" accept=".json" on.files={for file in value { add_from(file) }}>
      <Icon name={icons.upload}/>"Add from a file"
    </FileButton>
    <button class="ghost" on.click={download()}>
      <Icon name={icons.download}/>"Download the book"
    </button>
    <button class="primary" on.click={start(samples.blank())}>
      <Icon name={icons.plus}/>"New formula"
    </button>
  </div>
  <div class="book">
    <data_table.Table table={@table} label="Formulas">
      view cell(summary, field) { <SummaryCell summary={summary} field={field}/> }
    </data_table.Table>
  </div>
  <p class="muted">"These are saved in this browser alone, so download the book to keep a copy."</p>
}

view SummaryCell(summary: Summary, field: Str) {
  match field {
    "name" => {
      <button class="link" on.click={open(summary.at)}>{summary.name}</button>
      if summary.dough is none { <span class="badge danger">"Refused"</span> }
    }
    "stages" => "{summary.stages}"
    "pieces" => if summary.pieces is some(count) { "{count.with_commas()}" }
    "hydration" => if summary.hydration is some(share) { "{percentage(share)}%" }
    "dough" => if summary.dough is some(weight) { "{grams(weight)} g" }
    else => <Actions summary={summary}/>
  }
}

view Actions(summary: Summary) {
  <span class="actions">
    <button
      class="ghost icon"
      aria-label="Copy {summary.name}"
      data-tip="Make a copy"
      on.click={start(state.book.formulas[summary.at])}
    >
      <Icon name={icons.copy_icon}/>
    </button>
    <button
      class="ghost icon"
      aria-label="Delete {summary.name}"
      data-tip="Delete"
      on.click={delete(summary)}
    >
      <Icon name={icons.trash_2}/>
    </button>
  </span>
}

fn open(at: Size) {
  state.open_formula(at)
  top_bar.show(:formula)
}

fn start(take formula: Formula) {
  state.change_book(book => book.add(formula))
  top_bar.show(:formula)
  Window.focus("formula-name")
}

// This asks first, since Undo doesn't outlast the page.
action delete(summary: Summary) {
  skip if running

  before = copy state.book
  is_sure = await dialog.confirm("Delete {summary.name}?", accept: "Delete", is_destructive: true)
  if not is_sure { return }

  state.change_book(book => {
    if book.formulas != before.formulas {
      fail Declined { reason: "The book has just changed in another tab, so nothing was deleted." }
    }

    book.remove(summary.at)
  })
}

fn download() {
  Files.download(File([json.encode(state.book)], "formula-book.json"))
}

action add_from(file: File) {
  queue if running

  text = await Files.read_text(file) else ""
  state.change_book(book => book.add_from(text))
}
