// The panel that says what the roll key would do, and with what odds.
import extra/term_ui as ui
import extra/tui { Frame, Run, Style }
import ./app { App }
import ./decks { Decks }
import ./dice { Dice, Target }
import ./lookups { Call }
import ./odds { Chance, Odds }
import ./preview { Correction }
import ./ranges
import ./rolls { Source }
import ./story { RollId }
import ./styles
import ./tables { Table }

pub fn show(state: App, height: Size) {
  prospect = state.preview?.prospect else return panel("Odds", height, () => hints())
  match prospect {
    :throw(rolled, counted) => dice_panel(rolled, counted, height)
    :draw(name) => table_panel(name, table_called(state, name), state.journal.decks, height)
    :look_up(call, counted) => lookup_panel(state, call, counted, height)
    :bring_back(source, id) => deleted_roll_panel(state, source, id, height)
    :correct(correction, counted) => correction_panel(state, correction, counted, height)
    :look_up_again(call, correction, counted) =>
      corrected_lookup_panel(state, call, correction, counted, height)
    :complete(_, names) => names_panel(names, height)
    :refuse(reason) => panel("Can't roll this", height, () => ui.text(reason))
  }
}

fn dice_panel(rolled: Dice, counted: Odds, height: Size) {
  panel(odds_title(rolled, counted), height, () => dice_odds(counted, rolled.target))
}

// Lists the lines that can come up, and only those.
fn table_panel(name: Str, table: Table, piles: Decks, height: Size) {
  var title = "@{name}", possible = List<Size>.filled_by(table.entries.size, index => index)
  if table.is_deck {
    remaining = piles.remaining(name, table.lines())
    if remaining.is_empty() {
      title.add(": the deck is empty, so this reshuffles it")
    } else {
      title.add(": {remaining.size} of {table.entries.size} left in the deck")
      possible = remaining
    }
  }

  out_of = possible.sum(index => table.entries[index].weight)
  panel(title, height, () => list_lines(possible, index => {
    (Chance { ways: table.entries[index].weight, out_of }, copy table.entries[index].text)
  }))
}

fn lookup_panel(state: App, call: Call, counted: Odds, height: Size) {
  panel(call_title(call), height, () => dice_table_odds(table_called(state, call.table), counted))
}

fn deleted_roll_panel(state: App, source: Source, id: RollId, height: Size) {
  roll = state.journal.rolls[id]
  what = if roll.source().is_written_like(source) { "roll" } else { "the dice of roll" }
  panel(rolled_title(source.text()), height, () => {
    ui.text("Tab brings back {what} {id + 1}, which was deleted:")
    ui.column(
      height: :fill,
      () => ui.text("{roll.source().text()} → {roll.result()}", style: styles.result),
    )
    if roll.outcome is :lookup(found) { ui.text("Its dice stay, {found.throw.summed()}") }
    set_aside_hint(state, id)
  })
}

fn correction_panel(state: App, correction: Correction, counted: Odds, height: Size) {
  rolled = correction.dice
  is_rolled = correction.is_already_rolled()
  title = if is_rolled { rolled_title(rolled.text()) } else { odds_title(rolled, counted) }
  panel(title, height, () => {
    ui.text(correction_words(correction))
    if not is_rolled { dice_odds(counted, rolled.target) }
    set_aside_hint(state, correction.roll)
  })
}

// Even if no die is left to throw, this shows the line that the new total gets.
fn corrected_lookup_panel(
  state: App,
  call: Call,
  correction: Correction,
  counted: Odds,
  height: Size,
) {
  title = if correction.is_already_rolled() { rolled_title(call.text()) } else { call_title(call) }
  panel(title, height, () => {
    ui.text(correction_words(correction))
    dice_table_odds(table_called(state, call.table), counted)
    set_aside_hint(state, correction.roll)
  })
}

fn names_panel(names: [Text], height: Size) {
  panel("Tables", height, () => {
    ui.text(names.map(name => "@{name}").join("  "), style: styles.accent)
    if names.size == 1 { ui.text("Tab finishes the name.") }
  })
}

fn table_called(state: App, name: Str) -> read Table {
  state.table_file.tables.by_name.get(name) else panic("a previewed table exists")
}

fn rolled_title(expression: Str) -> Text { "{expression}: already rolled" }

fn call_title(call: Call) -> Text {
  if call.modifier is :dice(_) { call.text() } else { "{call.text()}: {call.known_dice().text()}" }
}

fn panel(title: Str, height: Size, children: fn()) {
  ui.panel(title, height: :fixed(height), padding: (1, 0), children)
}

const examples: List<(Text, Text)> = [
  ("2d6+1", "Type dice to see their odds, and press Tab to roll them."),
  ("d20+3>=15", "Add a target to see the chance of meeting it."),
  ("4d6kh3", "Keep the highest dice with kh, or the lowest with kl."),
  ("@weather", "Roll on one of your tables. @ alone lists them."),
  ("@reaction+1", "Add a bonus to a table that has dice in its heading."),
  ("[+5 coins]", "Add to a counter. Subtract with -, and set it with =."),
]

fn hints() {
  for (example, meaning) in examples { labeled(example, 11, meaning) }
}

fn labeled(label: Str, width: Size, text: Str) {
  ui.styled_text(
    [Run { text: "{label.pad_end(width)}  ", style: styles.accent }, Run { text }],
    wraps: false,
  )
}

fn set_aside_hint(state: App, id: RollId) {
  if state.preview?.request() is some(request) and state.journal.can_set_aside(id, request) {
    ui.text("If it isn't yours, Ctrl-K sets it aside.")
  }
}

fn correction_words(correction: Correction) -> Text {
  var kept = List<Text>(), thrown = List<Text>()
  for index, pool in correction.dice.pools {
    faces = correction.staying[index].map(face => "{face}")
    if faces.size > 0 {
      kept.push("{dice.name(faces.size, pool.sides)} [{faces.join(" ")}]")
    }

    if faces.size < pool.count { thrown.push(dice.name(pool.count - faces.size, pool.sides)) }
  }

  further = if thrown.is_empty() { "nothing" } else { thrown.join(", ") }
  "Tab keeps {kept.join(", ")} from roll {correction.roll + 1}, and throws {further}."
}

fn odds_title(rolled: Dice, counted: Odds) -> Text {
  "{rolled.text()}: {counted.low} to {counted.high()}, in {counted.outcomes()} ways"
}

fn dice_odds(counted: Odds, target: Target?) {
  ui.canvas((edit frame) => draw_chart(edit frame, counted, target))
  ui.text(summary(counted, target), style: Style { bold: true })
}

fn summary(counted: Odds, target: Target?) -> Text {
  claim if target is some(wanted) {
    result.ends_with(": " + counted.chance_to_meet(wanted).text())
  }

  if target is some(wanted) {
    return "{target_words(wanted)}: {counted.chance_to_meet(wanted).text()}"
  }

  most = most_ways(counted.ways)
  chance = Chance { ways: most, out_of: counted.outcomes() }.text()
  match counted.ways.count(ways => ways == most) {
    1 => "Likeliest is {counted.low + (counted.ways.find(most) else panic("it was counted"))}: {chance}"
    ties if ties == counted.ways.size => "Each total: {chance}"
    ties => "Each of the {ties} likeliest totals: {chance}"
  }
}

fn target_words(target: Target) -> Text {
  match target.comparison {
    :at_least => "{target.number} or more"
    :at_most => "{target.number} or less"
    :above => "More than {target.number}"
    :below => "Less than {target.number}"
    :exactly => "Exactly {target.number}"
  }
}

fn most_ways(ways: [i128]) -> i128 { ways.max() else panic("dice have a total") }

// How many ways fill the chart's height. Even odds are drawn low, or they'd be a solid wall.
fn full_scale(counted: Odds) -> i128 {
  most = most_ways(counted.ways)
  if counted.ways.all(ways => ways == most) { most * 3 } else { most }
}

// The room for the words in front of the chart's numbers.
const legend_width = 6

// A bar for each total, with the total and its number of ways underneath if those fit.
fn draw_chart(edit frame: Frame, counted: Odds, target: Target?) {
  widest = max(max("{counted.low}".size, "{counted.high()}".size), "{most_ways(counted.ways)}".size)
  end = legend_width + counted.ways.size * (widest + 1) - 1
  if frame.rows < 2 { return }
  if end > frame.columns { return draw_outline(edit frame, counted, target) }

  base = frame.rows - 2
  frame.put(0, base, "total", styles.muted)
  frame.put(0, base + 1, "ways", styles.muted)
  for index, ways in counted.ways {
    (column, total) = (legend_width + index * (widest + 1), counted.low + index)
    bar = Bar { column, width: widest, ways, style: bar_style(total, target) }
    bar.draw(edit frame, base, full_scale(counted))
    frame.put(column, base, "{total}".pad_start(widest), Style {})
    frame.put(column, base + 1, "{ways}".pad_start(widest), styles.muted)
  }
}

const label_spacing = 8

// Just the shape of the odds. Where totals have to share a bar, it's the likeliest one's.
fn draw_outline(edit frame: Frame, counted: Odds, target: Target?) {
  if frame.columns == 0 { return }
  totals_per_bar = counted.ways.size.ceil_div(frame.columns)
  bar_count = counted.ways.size.ceil_div(totals_per_bar)
  (width, base, most) = (frame.columns / bar_count, frame.rows - 1, full_scale(counted))
  for index in 0..bar_count {
    first = index * totals_per_bar
    ways = most_ways(counted.ways[first..].first_items(totals_per_bar))
    bar = Bar { column: index * width, width, ways, style: bar_style(counted.low + first, target) }
    bar.draw(edit frame, base, most)

    label = "{counted.low + first}"
    if index % label_spacing.ceil_div(width) == 0 and bar.column + label.size <= frame.columns {
      frame.put(bar.column, base, label, Style {})
    }
  }
}

fn bar_style(total: Int, target: Target?) -> Style {
  if target is some(wanted) and not wanted.is_met_by(total) { styles.muted } else { styles.accent }
}

data Bar { column: Size, width: Size, ways: i128, style: Style }

const eighths: List<Text> = [" ", "▁", "▂", "▃", "▄", "▅", "▆", "▇", "█"]

// A bar of `most` ways is `height` rows tall. Heights round up, so that all that can happen shows.
fn Bar.draw(self, edit frame: Frame, height: Size, most: i128) {
  tall = Int((@ways * height * 8 + most - 1) / most)
  for level in 0..height {
    frame.put(
      @column,
      height - 1 - level,
      eighths[(tall - level * 8).clamp(0, 8)].repeat(@width),
      @style,
    )
  }
}

fn dice_table_odds(table: Table, counted: Odds) {
  chances = ranges.chances(table.ranges, counted)
  possible =
    List<Size>.filled_by(chances.size, index => index).filter(index => chances[index].ways > 0)
  width =
    possible.map(index => table.ranges[index].text().size).max() else panic("a total has a line")
  list_lines(possible, index => {
    (chances[index], "{table.ranges[index].text().pad_end(width)} {table.entries[index].text}")
  })
}

// Shows the chance and the words of the lines at these positions, as far as they fit.
fn list_lines(possible: [Size], describe: fn(Size) -> (Chance, Text)) {
  ui.with_size((_, rows) => {
    shown = possible.first_items(if possible.size > rows { max(rows - 1, 1) } else { rows })
      .map(index => describe(index))
    chances = shown.map(line => line.0.text())
    width = chances.map(chance => chance.char_count()).max() else panic("a table has a line")
    for row, line in shown { labeled(chances[row], width, line.1) }
    if shown.size < min(possible.size, rows) {
      ui.label("and {possible.size - shown.size} more", style: styles.muted)
    }
  })
}
