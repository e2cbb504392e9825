// Where each roll is in the story, and how near an expression is to a deleted one.
//
// A deleted roll's place starts as a point, its gap, and grows over what's then typed there.
part of story

// Where a roll's mark is in the text, or where its gap is if it isn't present.
pub type Place {
  pub readonly roll: RollId,
  pub readonly at: Size,
  pub readonly is_present: Bool,
  // Of two gaps, the newer has the higher number.
  pub readonly deletion: Size = 0,
  // What was in front of the roll when the deleting began.
  pub readonly words: Text = "",
  // The nearest result in front of it then, in its sentence.
  pub readonly leader: RollId? = none,
  // Rolls that were deleted in one go share a round, and a later round has a higher number.
  pub readonly round: Size = 0,
  // These two are how journals store a gap's Extent, as distances from `at`. Use `extent()`.
  retyped: Size = 0,
  reach: (Size, Size) = (0, 0),
}

pub Place is Json

// The text from `from` up to `to`.
pub data Span { from: Int, to: Int }

pub fn Span.has(self, at: Int) -> Bool { @from <= at <= @to }

// Spans that only meet at their ends touch, but don't overlap.
fn Span.touches(self, other: Span) -> Bool { @from <= other.to and other.from <= @to }
fn Span.overlaps(self, other: Span) -> Bool { @from < other.to and other.from < @to }

// `whole` is all the text that counts as a deleted roll's place. The part from `stood_at` up to the
// gap was typed just where the roll stood, and pushed the gap along. The rest was begun across
// blanks.
pub data Extent { whole: Span, stood_at: Int }

pub fn Place.extent(self) -> Extent {
  whole = Span { from: @at - max(@retyped, @reach.0), to: @at + @reach.1 }
  Extent { whole, stood_at: @at - @retyped }
}

fn Place.with_extent(self, extent: Extent) -> Place {
  reach: (Size, Size) = (@at - extent.whole.from, extent.whole.to - @at)
  Place { ..self, retyped: @at - extent.stood_at, reach }
}

pub const blanks = ascii_set(" \n")

// The text from `from` up to `to`, with the spaces and line breaks on either side of it.
pub fn Story.with_blanks(self, from: Size, to: Size) -> Span {
  last_written = @text.bytes[..from].find_last_where(byte => not blanks.has(byte))
  Span { from: if last_written is some(at) { at + 1 } else { 0 }, to: @text.skip(to, blanks) }
}

// Where an expression is. Ctrl-D's takes up no text.
pub data Site { span: Span, with_blanks: Span, paragraph: Span }

pub fn Story.site(self, from: Size, to: Size) -> Site {
  (start, end) = @paragraph_around(from)
  Site {
    span: Span { from, to },
    with_blanks: @with_blanks(from, to),
    paragraph: Span { from: start, to: end },
  }
}

// Where a deleted roll's gap is, as seen from an expression, with the nearest first. Typing pushes
// a gap along, so one that was here is further on if more was typed after the expression. One is
// `across_blanks` if only spaces and line breaks parted it from where the typing began.
pub table Closeness | is_in_place: Bool {
  here              | true
  pushed_along      | true
  across_blanks     | true
  same_paragraph    | false
  elsewhere         | false
}

// To ask whether an expression is in a deleted roll's place, use this and `is_in_place`.
pub fn Site.closeness(self, gap: Place) -> Closeness {
  if @span.has(gap.at) { return :here }

  extent = gap.extent()
  retyped = Span { from: extent.stood_at, to: gap.at }
  is_retyped = if @span.from == @span.to {
    retyped.has(@span.from)
  } else {
    retyped.overlaps(@span)
  }

  if is_retyped { return :pushed_along }
  if extent.whole.touches(@with_blanks) { return :across_blanks }
  if @paragraph.has(gap.at) { :same_paragraph } else { :elsewhere }
}

// Returns whether some of the text from `from` up to `to` was typed in this gap's place, or if
// there's no such text, whether it would be. It's stricter than `closeness`, which also counts text
// that only stands next to the place. Tab uses it so as not to go back to dice that were there all
// along.
pub fn Story.was_typed_for(self, gap: Place, from: Size, to: Size) -> Bool {
  whole = gap.extent().whole
  if from == to { whole.touches(@with_blanks(from, to)) } else { whole.overlaps(Span { from, to }) }
}

// The text from `from` up to `to` is replaced by text that ends at `end`. `touched` is the old text
// with the blanks around it.
data Change { from: Size, to: Size, end: Size, touched: Span }

// A gap stays in front of text that's replaced, but what's typed at a gap pushes it along.
fn Place.is_before(self, from: Size, to: Size) -> Bool {
  @at < from or (@at == from and from < to and not @is_present)
}

// This place, carried along by a change that it isn't before. `deletion` is for a roll that the
// change removes.
fn Place.carried(self, change: Change, deletion: Size) -> Place {
  if @is_present and @at < change.to {
    retyped: Size = change.end - change.from
    return Place { ..self, at: change.end, is_present: false, deletion, retyped }
  }

  @after(change, change.end + max(@at - change.to, 0))
}

// This place, which is at `at` after the change. A gap's extent grows over a change that touches
// it.
fn Place.after(self, change: Change, at: Size) -> Place {
  moved = Place { ..self, at }
  Extent { whole, stood_at } = @extent()
  if @is_present or not whole.touches(change.touched) { return moved }

  moved.with_extent(Extent {
    whole: Span {
      from: min(whole.from, change.from),
      to: change.end + max(whole.to - change.to, 0),
    },
    stood_at: if change.to < stood_at { stood_at + at - @at } else { min(stood_at, change.from) },
  })
}

// Where the text after this place starts.
fn Place.end(self) -> Int {
  if @is_present { @at + 1 } else { @at }
}
