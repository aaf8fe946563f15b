// The weighing cards, to tick off on a screen or to print.
import icons { Icon }
import json { Json }
import storage
import ../rules/cards { Card, cards_for }
import ../rules/cuts { Cut }
import ../rules/evenness { Uneven, advice_for }
import ../rules/figures { count_and_weight, grams, pieces_of, read_some_weight }
import ../rules/loads { max_loads }
import ../rules/plan { Plan }
import ../rules/sheet { Sheet }
import ../rules/units { Weight }
import ../state
import ./figure { Setting }
import ./notices { Notices, Refusal }

// A tick is for one weight of one thing in one load, so it doesn't carry over to a line that has
// changed. It goes by names, since rows and stages move. A stage may have an ingredient's name.
// On the dividing card there is no stage or load, and the weight is that of one of the `pieces`.
data Tick {
  formula: Text,
  stage: Text,
  load: Int,
  name: Text,
  is_stage: Bool,
  weight: Int,
  pieces: Int = 0,
}

Tick is Json

// They last as long as the tab, so that the next bake doesn't begin with them.
live ticks = storage.slot("ticks", List<Tick>(), area: :session)

fn set_tick(tick: Tick, is_ticked: Bool) {
  others = @ticks.value.filter(it => it != tick)
  @ticks.set(if is_ticked { others + [tick] } else { others })
}

type Deck = cards(List<Card>) | mixer_too_small(stage: Size) | refused

fn deck_for(planned: Plan?, mixer: Weight) -> Deck {
  plan = planned else return :refused
  :cards(cards_for(plan, mixer) catch too_small { return :mixer_too_small(too_small.stage) })
}

pub view Cards() {
  live deck = deck_for(state.plan, state.book.mixer)

  <div class="controls">
    <Setting
      label="The mixer takes"
      unit="g"
      text={grams(state.book.mixer)}
      on.enter={state.change_book(it => it.mixer = read_some_weight(value))}
    />
    <p class="muted">"of dough. A stage that is any larger is divided into loads."</p>
    <button class="ghost" disabled={@ticks.value.is_empty()} on.click={@ticks.set([])}>
      "Clear the ticks"
    </button>
    <button class="primary" disabled={@deck is not :cards(_)} on.click={Window.print()}>
      <Icon name={icons.printer}/>"Print the cards"
    </button>
  </div>
  <Notices/>
  match @deck {
    :cards(cards) => <div class="deck">
      for at, card in cards key at { <WeighingCard card={card} number={at + 1}/> }
      if state.formula.has_products() and state.plan is some(plan) {
        <DividingCard sheet={plan.sheet} number={cards.size + 1}/>
      }
    </div>
    :mixer_too_small(stage) => <Refusal
      title="The mixer is too small for {state.formula.stages[stage].name}"
      detail="It would take over {max_loads} loads of {grams(state.book.mixer)} g."
    />
    :refused => <p class="empty">"There are no cards until the formula is put right."</p>
  }
}

view WeighingCard(card: Card, number: Int) {
  live stage = state.formula.stages.get(card.stage)

  <article class="weighing-card">
    <Heading title={@stage?.name else ""} number={number}>
      if card.loads > 1 { <span class="load">"Load {card.load} of {card.loads}"</span> }
    </Heading>
    if not card.warnings.is_empty() and state.sheet is some(sheet) {
      <Warnings warnings={card.warnings} sheet={sheet}/>
    }
    <ul>
      for at, line in card.lines key at {
        tick = Tick {
          formula: state.formula.name,
          stage: @stage?.name else "",
          load: card.load,
          name: line.name,
          is_stage: line.item is :earlier_stage(_),
          weight: line.weight,
        }
        <Line tick={tick} note={line.note} amount="{grams(line.weight)} g"/>
      }
    </ul>
    <p class="in-bowl"><span>"In the bowl"</span><b>"{grams(card.weight)} g"</b></p>
    <footer>
      if @stage is some(named) and not named.notes.is_blank() {
        <p class="method">{named.notes}</p>
      }
      match card.next {
        :words(words) => <p class="next">{words}</p>
        :cut(cut) => <ToCut cut={cut}/>
      }
    </footer>
  </article>
}

view Warnings(warnings: [Uneven], sheet: Sheet) {
  <div class="uneven">
    for warning in warnings key warning.row {
      name = sheet.rows[warning.row].ingredient.name
      <p><strong>"This load has {warning.fault.words} {name}."</strong></p>
    }
    <p>{advice_for(warnings, sheet)}</p>
  </div>
}

view ToCut(cut: Cut) {
  live lots = cut.lots.filter(lot => lot.count > 0)

  <div class="next">
    if @lots.is_empty() {
      <p>"Nothing to cut from this load."</p>
    } else if cut.lots is [only] {
      <p>"Cut {pieces_of(only.count, only.each)}."</p>
    } else {
      <p>"Cut:"</p>
      <dl>
        for at, lot in @lots key at {
          <div><dt>{lot.name}</dt><dd>{count_and_weight(lot.count, lot.each)}</dd></div>
        }
      </dl>
    }
    if cut.keeps_rest {
      <p class="keep">"Keep what's left, to cut with the next load."</p>
    }
  </div>
}

view DividingCard(sheet: Sheet, number: Int) {
  live portions = sheet.portions()

  <article class="weighing-card dividing">
    <Heading title="Dividing" number={number}/>
    <ul>
      for portion in @portions key portion.product.id {
        if portion.made() == 0 { continue }

        tick = Tick {
          formula: state.formula.name,
          stage: "",
          load: 0,
          name: portion.product.name,
          is_stage: false,
          weight: portion.product.each,
          pieces: portion.made(),
        }
        <Line tick={tick} note="" amount={count_and_weight(portion.made(), portion.product.each)}/>
      }
    </ul>
    <p class="spare"><span>"Spare dough"</span><b>"{grams(sheet.spare())} g"</b></p>
    <footer>
      for portion in @portions key portion.product.id {
        if portion.short() == 0 { continue }

        (name, wanted) = (portion.product.name, portion.product.wanted)
        <p class="shortfall">
          "{name}: {portion.short().with_commas()} short of the {wanted.with_commas()} wanted."
        </p>
      }
    </footer>
  </article>
}

view Heading(title: Str, number: Int, children: view()) {
  <header>
    <span class="ordinal" aria-hidden="true">"{number}"</span>
    <div>
      <h2>{title}</h2>
      <small>{state.formula.name}</small>
    </div>
    children()
  </header>
}

view Line(tick: Tick, note: Str, amount: Str) {
  <li>
    <label>
      <input type="checkbox" checked={@ticks.value.has(tick)} on.change={set_tick(tick, checked)}/>
      <span class="what">{tick.name}</span>
      <small>{note}</small>
      <b>{amount}</b>
    </label>
  </li>
}
