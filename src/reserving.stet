// The deleted rolls that Ctrl-D leaves for earlier expressions.
//
// If Ctrl-D's dice had been typed, Tab would first have gone back to those expressions. So Tab is
// tried out on a draft, and each roll that it would use is *reserved* for its expression.
part of journal

// This request, without the deleted rolls that Tab would first give to earlier expressions.
fn Journal.in_its_turn(self, request: Request, known: Tables) -> Request uses nothing {
  claim result.source == request.source and result.from == request.from and result.to == request.to

  @with_stand_in(Request { ..request, reserved: @reserved_before(request, known) }, known)
}

fn Journal.reserved_before(self, request: Request, known: Tables) -> Reserved {
  var settled = @settled_until(request)
  var first = @first_rival(request, settled, known)
  if first.from == request.from { return Map() }

  // In the draft, each result takes less room than its expression did.
  var draft = copy self, last = request, reserved = Reserved(), cuts = List<(Size, Size)>()
  while first.from < last.from {
    id = draft.waiting_roll(first) else panic("Tab only goes back for a deleted roll")
    start = before_cuts(first.from, cuts)
    cut = draft.try_out(id, first)
    reserved[@origin(id)] = start
    cuts.push((start, cut))
    last = Request { ..last, from: last.from - cut, to: last.to - cut }
    if first.from < settled {
      settled -= cut
    } else if first.source.is_repeated_by(last.source) {
      settled = first.from
    }

    first = draft.first_rival(last, settled, known)
  }

  reserved
}

// Where this point of the draft is in the story. Each cut is where an expression starts in the
// story, and how much shorter its result is.
fn before_cuts(point: Size, cuts: [(Size, Size)]) -> Size {
  var in_story = point
  for (at, size) in cuts.sorted() {
    if at < in_story { in_story += size }
  }

  in_story
}

// Puts a deleted roll in place of the request, and returns how much shorter the text is. It throws
// no die, so a correction reads as "~" and the old result, which isn't any later roll's lead-in.
fn Journal.try_out(edit self, id: RollId, request: Request) -> Size {
  size = @editor.story.text.size
  listed = @reading(id, request.source)
  @editor.place_roll(request.from, request.to, listed else id)
  if listed is none {
    @editor.run(:move_to(request.from))
    @editor.run(:write("~"))
  }

  end_setting_aside(edit @set_aside, @editor.story.places, @rolls)
  size - @editor.story.text.size
}

// Once Ctrl-D has rolled, the only record of a reservation is that the roll waits strictly inside
// its expression. Typing at either end of the expression can't push it out from there, and it's
// saved with the story. An expression has at least two bytes, so one past its start is inside it.
fn record_reservations(edit writing: Editor, reserved: Reserved, listed: [Roll]) {
  claim writing.story.text == (old writing).story.text and writing.cursor == (old writing).cursor
  claim every place in (old writing).story.places {
    story.has_place(writing.story.places, place.roll)
  }

  if reserved.is_empty() { return }
  for gap in copy writing.story.places {
    if reserved.get(rolls.origin(listed, gap.roll)) is some(start) {
      writing.move_gap(gap, start + 1)
    }
  }
}

// Reads what `record_reservations` left. A roll that an edit has put inside the expression counts
// too.
fn Request.has_reservation(self, gap: Place) -> Bool { @from < gap.at < @to }
