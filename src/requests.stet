// What an expression in the story asks to roll. That depends on the tables, and on the rolls that
// wait.
part of journal

// What's written in the story from `from` up to `to`, and is to be rolled. `dice_tables` has the
// names that take a modifier, which show where an unrolled expression in front of it ends.
pub data Request {
  source: Source,
  from: Size,
  to: Size,
  dice_tables: Set<Text> = Set(),
  // The deleted rolls that Ctrl-D leaves for earlier expressions.
  reserved: Reserved = Map(),
  // What the nearest unrolled expression in front of it stands for.
  stand_in: StandIn = :any_deleted,
}

fn Journal.spot(self, request: Request) -> Spot {
  Spot.new(
    @editor.story, @rolls, request.from, request.to, request.dice_tables, request.reserved,
    request.stand_in,
  )
}

// The names that take a modifier. A deleted roll's does even if its table has since changed.
pub fn Journal.dice_tables(self, known: Tables) -> Set<Text> {
  var names = Set<Text>()
  for name, table in known.by_name {
    if table.dice is not none { names.add(name) }
  }

  for place in @editor.story.places {
    if not place.is_present and @rolls[place.roll].outcome is :lookup(found) {
      names.add(found.contents.table)
    }
  }

  names
}

// What an expression asks to roll. It fails with the reason if that isn't allowed.
pub fn Journal.request_for(
  self,
  typed: Expression,
  known: Tables,
  dice_tables: Set<Text>,
) -> Request {
  waiting = if typed.meaning is :dice_table(_, _) { @all_waiting() } else { List<Waiting>() }
  @request_among(waiting, typed, known, dice_tables)
}

// As `request_for`, for a caller that has already found the rolls that wait.
fn Journal.request_among(
  self,
  waiting: [Waiting],
  typed: Expression,
  known: Tables,
  dice_tables: Set<Text>,
) -> Request {
  proved require every each in waiting { @describes(each) }

  Expression { from, to, meaning } = typed
  match meaning {
    :dice(rolled) => Request { source: :dice(rolled), from, to, dice_tables }
    :bad_dice(problem) => fail problem
    :table(name) => Request { source: :table(name), from, to, dice_tables }
    :dice_table(name, written) => {
      has_dice = known.dice_of(name) is not none
      name_alone = Request { source: :table(name), from, to: to - written.size, dice_tables }
      modifier = modifiers.parse(written) catch problem {
        if has_dice { fail problem }
        return name_alone
      }

      call = Call.new(name, modifier, known)
      whole = Request { source: :dice_table(call), from, to, dice_tables }

      // A roll that comes back as it fell has the kind of table that it had then.
      if @choose(@shortlist(@offers(whole, waiting), whole), whole) is some(id)
          and @reading(id, whole.source) is not none {
        return if @rolls[id].outcome is :lookup(_) { whole } else { name_alone }
      }

      if not has_dice { return name_alone }
      if call.dice is none { fail dice.Problem.bad_number }
      whole
    }
  }
}

// Before a roll that's set aside can follow an unrolled expression, that has to be going to get the
// roll's leader. What it gets also decides between the sides of some blanks.
fn Journal.with_stand_in(self, request: Request, known: Tables) -> Request {
  claim result.source == request.source and result.from == request.from and result.to == request.to

  typed = @spot(request).front.unrolled else return request
  offers = @all_offers(request)
  is_narrowed = @contenders(offers, request).size < offers.size
  if not is_narrowed and not offers.any(offer => offer.is_set_aside) { return request }

  Request { ..request, stand_in: @stand_in(typed, request, known) }
}

fn Journal.stand_in(self, typed: Expression, later: Request, known: Tables) -> StandIn {
  for origin, start in later.reserved {
    if start == typed.from { return :deleted(origin) }
  }

  request = @request_for(typed, known, later.dice_tables) catch dice.Problem(_) { return :new_roll }
  id = @waiting_roll(@in_its_turn(request, known)) else return :new_roll
  :deleted(@origin(id))
}

// A table's name may have been read to suit a deleted roll that the stand-in has since ruled out.
// It's then read again, by the table as it is now.
fn Journal.reread(self, request: Request, known: Tables) -> Request {
  claim if succeeds and result.source is :dice(_) { result.source == request.source }

  if request.stand_in == :any_deleted or request.source is :dice(_) { return request }
  typed = expressions.at_cursor(@editor.story, request.from + 1, request.dice_tables)
    else panic("a request is for an expression")
  if typed.meaning is not :dice_table(_, _) or @as_it_fell(request) is not none { return request }
  Request { ..@request_among([], typed, known, request.dice_tables), stand_in: request.stand_in }
}
