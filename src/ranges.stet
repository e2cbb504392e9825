// The totals that each line of a dice table stands for, such as 2, 3-5, 6- and 10+.
import ./odds { Chance, Odds }

// The open ends of "6 or less" and "10 or more".
const no_floor = Int.min_value()
const no_ceiling = Int.max_value()

pub data Range { low: Int, high: Int } where low <= high

pub fn Range.text(self) -> Text {
  if @low == no_floor { return "{@high}-" }
  if @high == no_ceiling { return "{@low}+" }
  if @low == @high { "{@low}" } else { "{@low}-{@high}" }
}

pub table Problem | message: Str {
  malformed       | "A dice table's line has a total or a range, a space and text, as in 3-5 wary"
  downward        | "A range goes upward, as in 3-5."
  too_large       | "That total has too many digits."
}

const digits = ascii_set("0123456789")
const blanks = ascii_set(" \t")

// Splits a trimmed line of a dice table into its range and its text.
pub fn parse_line(line: Str) -> (Range, Str) {
  end = line.find_in(blanks) else fail Problem.malformed
  label = line[..end].strip_suffix(".") else line[..end].trim_suffix(":")
  (parse_range(label.replace("–", "-")), line[end..].trim())
}

fn parse_range(label: Str) -> Range {
  if label.strip_suffix("-") is some(most) {
    return Range { low: no_floor, high: parse_total(most) }
  }

  if label.strip_suffix("+") is some(least) {
    return Range { low: parse_total(least), high: no_ceiling }
  }

  (first, last) = label.cut('-')
  (low, high) = (parse_total(first), parse_total(last else first))
  if low > high { fail Problem.downward }
  Range { low, high }
}

fn parse_total(written: Str) -> Int {
  if written.is_empty() or written.skip(0, digits) < written.size { fail Problem.malformed }
  if written == "00" { return 100 }
  written.to_int() else fail Problem.too_large
}

// The lines go upward, with no gap or overlap.
pub spec fn are_in_step(lines: [Range]) -> Bool {
  every i in 1..lines.size { lines[i].low == lines[i - 1].high + 1 }
}

pub type Fault = missing(Int) | doubled(Int) | out_of_order

pub fn Fault.message(self) -> Text {
  match self {
    :missing(total) => "The total {total} is missing."
    :doubled(total) => "The total {total} is doubled."
    :out_of_order => "A dice table's lines go upward."
  }
}

// `index` is the position of the line at which the fault shows.
pub data Flaw { index: Size, fault: Fault }

// What's wrong with these lines, for dice whose totals go from `lowest` to `highest`.
pub fn flaw_in(lines: [Range], lowest: Int, highest: Int) -> Flaw? {
  require not lines.is_empty()
  claim (result is none)
    == (are_in_step(lines) and lines[0].low <= lowest and highest <= lines[lines.size - 1].high)

  if first_break(lines, lowest, highest) is none { return none }

  // A total isn't missing if its line is only in the wrong place.
  order = List<Size>.filled_by(lines.size, index => index).sorted_by(index => lines[index].low)
  if first_break(order.map(index => lines[index]), lowest, highest) is some(found) {
    index = order[found.index]
    later = if found.fault is :doubled(_) { max(index, order[found.index - 1]) } else { index }
    return Flaw { ..found, index: later }
  }

  var index = 1
  while lines[index - 1].low < lines[index].low { index += 1 }
  Flaw { index, fault: :out_of_order }
}

fn first_break(lines: [Range], lowest: Int, highest: Int) -> Flaw? {
  if lines[0].low > lowest { return Flaw { index: 0, fault: :missing(lowest) } }
  for index in 1..lines.size {
    (reached, next) = (lines[index - 1].high, lines[index])
    if next.low <= reached {
      // Two lines with no floor have no first total in common, so the dice supply one.
      total = if next.low == no_floor { min(lowest, min(reached, next.high)) } else { next.low }
      return Flaw { index, fault: :doubled(total) }
    }

    if next.low > reached + 1 { return Flaw { index, fault: :missing(reached + 1) } }
  }

  last = lines.size - 1
  if lines[last].high >= highest { return none }
  Flaw { index: last, fault: :missing(max(lines[last].high + 1, lowest)) }
}

// The total is in this line's range, or else beyond the end of the table that this line is at.
pub spec fn calls_for(lines: [Range], total: Int, index: Int) -> Bool {
  line = lines.get(index) else return false
  (line.low <= total or index == 0) and (total <= line.high or index == lines.size - 1)
}

pub fn line_for(lines: [Range], total: Int) -> Size {
  require not lines.is_empty()

  // **One line.** The total calls for this line, and for no other.
  claim result < lines.size
  claim if are_in_step(lines) {
    every index in 0..lines.size { calls_for(lines, total, index) == (index == result) }
  }

  lines[..lines.size - 1].partition_point(line => line.high < total)
}

// The ways to make those of the first `end` totals that call for this line.
spec fn ways_to_line(lines: [Range], counted: Odds, index: Int, end: Int) -> Int {
  if not 0 < end <= counted.ways.size { return 0 }
  ways_to_line(lines, counted, index, end - 1)
    + if calls_for(lines, counted.low + end - 1, index) { counted.ways[end - 1] } else { 0 }
}

// The chance of each line, on dice that have these odds.
pub fn chances(lines: [Range], counted: Odds) -> List<Chance> {
  claim result.size == lines.size
  claim if are_in_step(lines) {
    every index, chance in result {
      chance.ways == ways_to_line(lines, counted, index, counted.ways.size)
        and chance.out_of == counted.ways.sum()
    }
  }

  var by_line = List.filled(lines.size, i128(0))
  for offset, ways in counted.ways {
    invariant if are_in_step(lines) {
      every index in 0..lines.size {
        by_line[index] == ways_to_line(lines, counted, index, offset)
      }
    }

    by_line[line_for(lines, counted.low + offset)] += ways
  }

  out_of = counted.outcomes()
  by_line.map(ways => Chance { ways, out_of })
}
