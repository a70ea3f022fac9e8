// Who is told what, and which parts of the game each seat is shown. The words are the view's.
part of room

// Text to send to a client, in whole lines.
pub data Notice { client: ClientId, text: Text }

// Returns what the changes since the last call have to tell the players, in order.
pub fn Room.take_notices(edit self) -> List<Notice> { replace(edit @notices, []) }

fn Room.tell(edit self, seat: Seat, text: Str) {
  if @players[seat].occupant is :person(client) { @notices.push(Notice { client, text }) }
}

fn Room.announce(edit self, text: Str) {
  claim @notices == old @notices + to_everyone(@players, text)

  for seat in 0..@players.size {
    invariant @notices == old @notices + to_everyone(@players[..seat], text)

    @tell(seat, text)
  }
}

spec fn to_everyone(players: [Player], text: Str) -> [Notice] {
  players.filter_map(player => {
    if player.occupant is :person(client) { some(Notice { client, text }) } else { none }
  })
}

// What a player sees when they look.
fn Room.scene(self, seat: Seat) -> Text {
  current = @game else return @seating()
  match current.phase {
    :pricing(sheets) => {
      view.pricing(current, sheets[seat], current.ledger.chips[seat], @time_left())
    }
    :hunting(_) => @board() + @slip(seat) + @turn_prompt(seat)
    :racing(_) => view.race_is_on
    :settled => view.between_rounds
  }
}

fn Room.turn_prompt(self, seat: Seat) -> Text {
  hunter = @hunt().turns[0]
  if not @players[hunter].is_person() { return view.robots_turn(@players[hunter].name) }
  if seat != hunter { return view.rivals_turn(@players[hunter].name, @time_left()) }
  view.your_turn(@players[(seat + 1) % @players.size].name, @time_left())
}

fn Room.seating(self) -> Text { view.seating(@name, @names()) }

fn Room.board(self) -> Text {
  view.hunt_heading(@running()) + view.board(@hunt().market, @names(), @running().ledger.chips)
}

fn Room.slip(self, seat: Seat) -> Text { view.slip(@hunt().market, @names(), @hunt().slips[seat]) }

fn Room.bets(self, seat: Seat) -> Text {
  view.bets(@running().cards, @names(), @running().ledger.bets, seat)
}
