// The course of a game at a table, in the order that it's played.
part of room

fn Room.start(edit self) fails Refused {
  @check_not_started()
  if @players.size < 2 { fail view.no_rival }

  var rng = fresh_rng()
  @game = Game(@players.size, edit rng)
  @announce(view.game_begins)
  @begin_pricing()
}

fn Room.check_not_started(self) fails Refused {
  if @game is not none { fail view.already_started }
}

fn Room.begin_pricing(edit self) {
  @start_clock()
  @price_for_robots()
  for seat in 0..@players.size { @tell(seat, @scene(seat)) }
}

// A robot keeps any prices that were posted by the person whose seat it took.
fn Room.price_for_robots(edit self) {
  claim old @game is some(before) and @game is some(after) and after.stage() == before.stage()
  claim keeps_peoples_sheets(old self, self)

  var rng = fresh_rng()
  for seat, sheet in copy @sheets() {
    if @players[seat].is_person() or sheet.is_ready { continue }
    edit current = @running()
    var quotes = List<(Slot, Quote)>()
    for slot, posted in sheet.quotes {
      if posted is none {
        quotes.push((slot, robot.quote(current.cards[slot], edit rng)))
      }
    }

    {
      current.post(seat, quotes)
      current.declare_ready(seat)
    } catch e {
      panic("a robot's prices were refused: {e}")
    }
  }
}

spec fn keeps_peoples_sheets(was: Room, now: Room) -> Bool {
  was.game?.phase is some(:pricing(before))
    and now.game?.phase is some(:pricing(after))
    and after.size == before.size
    and every seat, player in was.players {
      player.occupant is not (:person(_) | :held(_)) or after.get(seat) == before.get(seat)
    }
}

fn Room.post(edit self, seat: Seat, quotes: [(Slot, Quote)]) {
  claim if succeeds and @players[seat].occupant is :person(client) {
    @game is some(current)
      and current.phase is :pricing(sheets)
      and @notices
        == old @notices + [Notice { client, text: view.sheet(current.cards, sheets[seat]) }]
  }

  @running().post(seat, quotes)
  @tell(seat, view.sheet(@running().cards, @sheets()[seat]))
}

fn Room.declare_ready(edit self, seat: Seat) {
  @running().declare_ready(seat)
  @announce(view.is_ready(@players[seat].name))
  @begin_hunt_if_ready()
}

fn Room.begin_hunt_if_ready(edit self) {
  if @sheets().all(sheet => sheet.is_ready) { @begin_hunt() }
}

fn Room.begin_hunt(edit self) {
  claim has_moved_on(old self, self) and @game?.ledger == old @game?.ledger

  var rng = fresh_rng()
  @running().open_market(edit rng)
  @announce(@board() + view.turn_order(@names(), @hunt().turns))
  @begin_turn()
}

spec fn has_moved_on(was: Room, now: Room) -> Bool {
  was.game is some(before)
    and now.game is some(after)
    and now.deadline is not none
    and is_within_turn_limit(now)
    and before.stage().is_before(after.stage())
}

fn Room.begin_turn(edit self) {
  proved require @game is some(current) and current.phase is :hunting(_)
  claim @players == old @players and @deadline is not none and is_within_turn_limit(self)
  claim old @game is some(before)
    and @game is some(after)
    and after.ledger == before.ledger
    and (after == before or before.stage().is_before(after.stage()))

  hunter = @running().hunter() else return @begin_race()
  @start_clock()
  for seat in 0..@players.size {
    // The hunter has only just seen the board, unless a bundle has changed it.
    has_changed = seat == hunter and not @hunt().market.taken.is_empty()
    @tell(seat, if has_changed { @scene(seat) } else { @turn_prompt(seat) })
  }
}

fn Room.add_to_slip(edit self, seat: Seat, trade: Trade) {
  Trade { side, tickets, slot, maker: name } = trade
  maker = @seat_named(name)
  @running().add_leg(seat, Leg { offer: Offer { side, slot, maker }, tickets })
  @tell(seat, @slip(seat))
}

fn Room.clear_slip(edit self, seat: Seat) {
  @running().clear_slip(seat)
  @tell(seat, @slip(seat))
}

fn Room.submit(edit self, seat: Seat) {
  claim if succeeds { has_moved_on(old self, self) }

  placed = @running().submit(seat)
  @announce(view.verdict(@hunt().market, @names(), seat, placed))
  @begin_turn()
}

fn Room.pass(edit self, seat: Seat, is_out_of_time: Bool = false) {
  claim if succeeds { has_moved_on(old self, self) }

  @running().pass(seat)
  @announce(view.passes(@players[seat].name, is_out_of_time))
  @begin_turn()
}

// Ends a turn whose time is up, which is when a robot moves.
fn Room.finish_turn(edit self, seat: Seat) {
  claim if succeeds { has_moved_on(old self, self) }

  if @players[seat].is_person() { return @pass(seat, is_out_of_time: true) }

  var rng = fresh_rng()
  legs = robot.bundle(@hunt().market, @running().ledger, seat, edit rng)
  if legs.is_empty() { return @pass(seat) }
  @running().clear_slip(seat)
  for leg in legs { @running().add_leg(seat, leg) }
  @submit(seat)
}

fn Room.begin_race(edit self) {
  proved require @game is some(current) and current.is_betting_over()

  @reveal_missed()
  var rng = fresh_rng()
  @running().run_race(edit rng)
  @rolls_shown = 0
  @start_clock()
  @announce(view.race_begins(@running()))
}

// Now that it's too late to use them, shows each person a sure thing that was still on offer.
fn Room.reveal_missed(edit self) {
  for seat in 0..@players.size {
    if not @players[seat].is_person() { continue }
    find = finder.sure_thing(@hunt().market, @running().ledger, seat, max_legs: 3) else continue
    @tell(seat, view.missed(@hunt().market, @names(), find))
  }
}

fn Room.show_race(edit self, race: Race) {
  if race.is_decided_after(@rolls_shown) { return @settle(race) }
  @rolls_shown += view.rolls_per_picture
  @start_clock()
  @announce(view.track(race, @rolls_shown))
}

fn Room.settle(edit self, race: Race) {
  before = @running().ledger.chips
  @running().settle()
  after = @running().ledger.chips
  @announce(view.results(@running().cards, race.order) + view.standings(@names(), before, after))
  if @running().is_over() { return @end_game(view.winners(@names(), after)) }
  @start_clock()
}

fn Room.next_round(edit self) {
  var rng = fresh_rng()
  @running().next_round(edit rng)
  @begin_pricing()
}

pub fn Room.end_game(edit self, last_words: Str) {
  @game = none
  @stop_clock()
  @players.retain(player => player.occupant is :person(_) | :robot)
  @announce(view.game_ends(last_words, @name, @names()))
}

// Each draw has a seed of its own, so nothing that players have seen tells them the next dice.
fn fresh_rng() -> Rng {
  claim any Random.below(limit) returned seed {
    limit >= 1 << 62 and identical(result, random.new(seed))
  }

  random.new(Random.below(Int.max_value()))
}
