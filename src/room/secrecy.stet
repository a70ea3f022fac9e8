// Proves that a player's sealed prices and slip make no difference to what a rival is answered.
// Nothing calls this code.
part of room

// The two tables are the same, apart from the prices and slips that `seat` may not see.
spec fn look_alike(seat: Int, a: Room, b: Room) -> Bool {
  a.name == b.name
    and a.players == b.players
    and a.deadline == b.deadline
    and a.game is some(one)
    and b.game is some(other)
    and one.ledger == other.ledger
    and one.round == other.round
    and one.cards == other.cards
    and one.gifts_made == other.gifts_made
    and match (one.phase, other.phase) {
      (:pricing(these), :pricing(those)) => {
        these.get(seat) == those.get(seat)
          and these.size == those.size
          and every each in 0..these.size { these[each].is_ready == those[each].is_ready }
      }
      (:hunting(this), :hunting(that)) => {
        this.market == that.market
          and this.turns == that.turns
          and this.slips.get(seat) == that.slips.get(seat)
      }
      else => one.phase == other.phase
    }
}

// Gives both tables the same time.
pub data StoppedClock { date: Moment, time: MonotonicTime }

StoppedClock is Clock {
  fn now(self) -> Moment { @date }
  fn monotonic(self) -> MonotonicTime { @time }
  fn monotonic_micros(self) -> Int { 0 }
}

// Wherever a player's scene is shown, it's the same whatever their rivals' secrets are.
pub fn scene_hides_secrets(a: Room, b: Room, seat: Seat, clock: StoppedClock) -> Bool {
  proved require look_alike(seat, a, b)
  claim result

  with Clock = clock { a.scene(seat) == b.scene(seat) }
}

spec fn is_private(move: Move) -> Bool { move is :look | :bets | :price(_) | :trade(_) | :clear }

fn Room.refusal_of(edit self, client: ClientId, move: Move) -> Refused? {
  @play(client, move) catch refusal { return refusal }
  none
}

// A player can't learn a rival's secrets by looking, pricing or trying bets, even from a refusal.
pub fn answer_hides_secrets(
  edit a: Room,
  edit b: Room,
  client: ClientId,
  move: Move,
  clock: StoppedClock,
) -> Bool fails nothing {
  proved require is_private(move) and a.notices == b.notices
  proved require seat_of_client(a, client) is some(seat) and look_alike(seat, a, b)
  claim result

  spec seat = seat_of_client(a, client) else 0
  with Clock = clock {
    (one, other) = (a.refusal_of(client, move), b.refusal_of(client, move))
    prove one == other by { cases move }
    prove a.notices.size == b.notices.size by { cases move }
    prove if move is :look { a.notices == b.notices }
    prove if move is :bets { a.notices == b.notices }
    prove if move is :clear { a.notices == b.notices }

    // A trade changes the player's own slip alike at both tables, and that's all that they're
    // shown.
    prove if move is :trade(_) { look_alike(seat, a, b) }
    prove if move is :trade(_) { a.notices == b.notices }

    // The same goes for a price and their own sheet.
    prove if move is :price(_) { look_alike(seat, a, b) }
    prove if move is :price(_) { a.notices == b.notices }
    one == other and a.notices == b.notices
  }
}

// Nor does a gift, or its refusal, tell anyone at the table what the giver's rivals have hidden.
pub fn gift_hides_secrets(
  edit a: Room,
  edit b: Room,
  client: ClientId,
  move: Move,
  clock: StoppedClock,
) -> Bool fails nothing {
  proved require move is :give(_, _) and a.notices == b.notices
  proved require seat_of_client(a, client) is some(seat) and look_alike(seat, a, b)
  claim result

  with Clock = clock {
    (one, other) = (a.refusal_of(client, move), b.refusal_of(client, move))
    prove (one is none) == (other is none)
    one == other and a.notices == b.notices
  }
}

// The private moves tell nobody else anything, and leave the table looking the same to every rival.
pub fn private_move_is_unseen(
  edit room: Room,
  client: ClientId,
  move: Move,
  rival: Seat,
) -> ProofOnly<Bool> fails nothing {
  proved require is_private(move) and room.game is not none and room.notices.is_empty()
  proved require rival < room.players.size and not sits_at(room, client, rival)
  claim result

  before = copy room
  room.play(client, move) catch _ {}
  proof_only(
    look_alike(rival, before, room) and room.notices.all(notice => notice.client == client)
  )
}
