// Which expression Tab rolls first.
//
// If several have been typed where deleted rolls stood, then starting from the one at the cursor
// could give it the first one's result. So Tab looks among that one's *rivals* for the best start.
part of journal

// What to roll when `last` is at the cursor. With the cursor inside it, that's always `last`. It
// fails with the reason if that turns out not to be allowed.
pub fn Journal.first_to_roll(self, last: Request, known: Tables) -> Request {
  // Tab never goes back to throw new dice.
  claim if succeeds and result.source is :dice(_) and @waiting_roll(result) is none {
    result.source == last.source
  }

  if @editor.cursor >= last.to and @earlier_to_roll(last, known) is some(first) { return first }
  @reread(@with_stand_in(last, known), known)
}

// The expression that Tab goes back to, if there's a deleted roll for it.
fn Journal.earlier_to_roll(self, last: Request, known: Tables) -> Request? {
  rival = @first_rival(last, @settled_until(last), known)
  if rival.from == last.from { return none }
  first = @reread(@with_stand_in(rival, known), known) catch dice.Problem(_) { return none }
  if @waiting_roll(first) is none { none } else { first }
}

// Where the last result of this kind is. Tab has already left what's in front of it unrolled, so
// that's only mentioned, whatever its words.
fn Journal.settled_until(self, last: Request) -> Size {
  @editor.story.places.last_where(place => {
    place.is_present
      and place.at < last.from
      and @rolls[place.roll].source().is_repeated_by(last.source)
  })?.at else 0
}

// `last`, or the earlier expression that has to be rolled before it.
fn Journal.first_rival(self, last: Request, settled: Size, known: Tables) -> Request {
  waiting = @all_waiting()
  offered = Set.of(@offers(last, waiting).map(offer => offer.gap.roll))
  if offered.is_empty() { return last }

  requests = @requests_up_to(last, waiting, known)
  for request in requests {
    if @is_overdue(request, waiting) { return request }
  }

  @best_start(@contest(requests, offered, waiting), last, settled) else last
}

// What each expression in the paragraph asks for, ending with `last`.
fn Journal.requests_up_to(self, last: Request, waiting: [Waiting], known: Tables) -> List<Request> {
  proved require every each in waiting { @describes(each) }

  var requests = List<Request>()
  for typed in expressions.before_cursor(@editor.story, last.from, last.dice_tables) {
    request = @request_among(waiting, typed, known, last.dice_tables) catch dice.Problem(_) {
      continue
    }

    if request.to <= last.from { requests.push(request) }
  }

  requests.push(last)
  requests
}

// Returns whether Ctrl-D has already left a roll for this expression.
fn Journal.is_overdue(self, request: Request, waiting: [Waiting]) -> Bool {
  proved require every each in waiting { @describes(each) }

  not @offers(request, waiting.filter(each => request.has_reservation(each.gap))).is_empty()
}

// The expressions that compete for some deleted rolls, and those rolls' gaps. Both are in order.
data Contest { rivals: List<Request>, gaps: List<Place> }

// A rival was typed in a deleted roll's place. It corrects a roll's dice, or could take one that's
// `offered` to the last request or wanted by a later rival.
fn Journal.contest(self, requests: [Request], offered: Set<RollId>, waiting: [Waiting]) -> Contest {
  proved require every each in waiting { @describes(each) }

  var rivals = List<Request>(), contested = Set<RollId>(), earliest = 0
  for request in reverse requests {
    there = waiting.filter(each => @editor.story.was_typed_for(each.gap, request.from, request.to))
    choices = @contenders(@offers(request, there), request)
    wanted = choices.map(offer => offer.gap.roll)
    corrects = finalists(choices).any(offer => offer.corrects_dice())
    if corrects or wanted.any(id => offered.has(id) or contested.has(id)) {
      rivals.push(request)
      contested.extend(wanted)
      earliest = choices[0].gap.at
    }
  }

  // The rolls are in order from the side of any blanks that the first rival is taken for.
  gaps = waiting.map(each => each.gap).filter(gap => contested.has(gap.roll))
  Contest { rivals: rivals.reversed(), gaps: gaps.sorted_by(gap => gap.at < earliest) }
}

// How well a rival's words fit: with the roll that's next in order, or failing that with any.
data Bid { misses_next: Bool, fit: Fit }

// The first of the rivals whose words fit best. Where the words are all new, any spare expressions
// at the front are taken to be only mentioned.
fn Journal.best_start(self, contest: Contest, last: Request, settled: Size) -> Request? {
  Contest { rivals, gaps } = contest
  next = try gaps.first()
  bids = rivals.map(rival => {
    if rival.from < settled or @is_mention(rival, last, next.roll) {
      return Bid { misses_next: true, fit: :other_words }
    }

    spot = @spot(rival)
    with_next = spot.fit(@rolls[next.roll].lead_in, next.words)
    if with_next != :other_words { return Bid { misses_next: false, fit: with_next } }
    fits = gaps.map(gap => spot.fit(@rolls[gap.roll].lead_in, gap.words))
    Bid { misses_next: true, fit: fits.min_by(fit => Int(fit)) else panic("a roll is waiting") }
  })

  best = bids.find_min_by(bid => (bid.misses_next, Int(bid.fit))) else panic("it has a rival")
  rivals[if bids[best].fit == :other_words { max(rivals.size - gaps.size, 0) } else { best }]
}

// Other dice that were left in front of a result are only mentioned, if `last` alone has the exact
// lead-in of the roll that's next.
fn Journal.is_mention(self, earlier: Request, last: Request, next: RollId) -> Bool {
  not earlier.source.is_repeated_by(last.source)
    and @editor.story.text[earlier.to..last.to].has(story.roll_mark)
    and @lead_in_at(last.from) == @rolls[next].lead_in
    and @lead_in_at(earlier.from) != @rolls[next].lead_in
}
