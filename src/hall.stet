// The state that all connections share: every table, and what each client has yet to be sent.
// A change runs on a draft, so one that's refused or panics leaves everything as it was.
import rate_limit { Bucket, BucketLimit }
import shared_state { SharedState, Table, Tx, Visitor }
import tasks
import ./command { Move, Name, Refused, no_such_seat }
import ./room { ClientId, Room }
import ./view

const max_outbox_size = 64 << 10  // A client that falls further behind than this is disconnected.
const max_unattended = 1000
const output_added = tasks.Notify.new()

// A connection's limit on `join` and `robots`, at all tables together. It's well under the room's
// `table_seating_pace`, so that one connection can't use that up and keep others from sitting down.
const connection_seating_pace = BucketLimit { n: 1, per: 2s, burst: 10 }

pub shared port Shared = SharedState<Hall>

// If `is_last` is set, the connection ends once the text is sent.
pub data Outbox { text: Text = "", is_last: Bool = false }

data Client {
  connection_allowance: Bucket,  // the seat changes that it has left
  outbox: Outbox = Outbox {},
  table_name: Name? = none,
}

// Whether a client asked to go, by `leave` or `quit`.
pub type Parting = chosen | cut_off

// The limit on connections bounds the clients, and every table that isn't unattended.
pub type Hall {
  clients: Table<ClientId, Client> = Table(),
  rooms: Table<Name, Room> = Table(),
  unattended: Table<Name, ()> = Table(),  // the tables that are only kept for held seats
  next_client: ClientId = 0,
}

fn Hall.visit_tables(edit self, edit visitor: Visitor) {
  @clients.visit(edit visitor)
  @rooms.visit(edit visitor)
  @unattended.visit(edit visitor)
}

pub fn new() -> SharedState<Hall> { shared_state.new(Hall {}, Hall.visit_tables) }

// Wakes when something is added to the client's outbox.
pub fn output_for(client: ClientId) -> tasks.Notify { output_added.derive(client) }

pub fn Hall.connect(edit self) -> ClientId {
  client = @next_client
  @next_client += 1
  @clients.put(client, Client {
    connection_allowance: Bucket.full(connection_seating_pace, Clock.monotonic()),
  })

  client
}

// This is safe to repeat, since a cleanup that's interrupted starts again.
pub fn Hall.disconnect(edit self, edit tx: Tx, client: ClientId, parting: Parting) {
  if not @clients.has(client) { return }
  if @clients.at(client).table_name is some(table_name) {
    @unseat(edit tx, client, table_name, parting)
  }

  @clients.remove(client)
}

pub fn Hall.tell(edit self, edit tx: Tx, client: ClientId, text: Str) {
  edit outbox = @clients.at_to_edit(client).outbox
  if outbox.is_last { return }
  outbox.is_last = outbox.text.size + text.size > max_outbox_size
  outbox.text.add(if outbox.is_last { "You fell too far behind. Goodbye.\n" } else { text })
  tx.wake_all(output_for(client))
}

pub fn Hall.has_output(self, client: ClientId) -> Bool { @clients.at(client).outbox.text != "" }

pub fn Hall.take_outbox(edit self, client: ClientId) -> Outbox {
  replace(edit @clients.at_to_edit(client).outbox, Outbox {})
}

pub fn Hall.join(edit self, edit tx: Tx, client: ClientId, name: Name, table_name: Name) {
  @assign_table(client, table_name)
  @spend_connection_allowance(client)
  @rooms.get_or_insert(table_name, Room(table_name)).join(client, name)
  @deliver(edit tx, table_name)
}

pub fn Hall.rejoin(
  edit self,
  edit tx: Tx,
  client: ClientId,
  name: Name,
  table_name: Name,
  key: Str,
) {
  edit found = @rooms.get_to_edit(table_name) else fail no_such_seat
  displaced = found.rejoin(client, name, key)

  // This comes second so that a wrong key gets the same answer from anyone, seated or not.
  @assign_table(client, table_name)
  if displaced is some(other) { @clients.at_to_edit(other).table_name = none }
  @unattended.remove(table_name)
  @deliver(edit tx, table_name)
}

pub fn Hall.leave(edit self, edit tx: Tx, client: ClientId) {
  @unseat(edit tx, client, @table_of(client), :chosen)
}

pub fn Hall.play(edit self, edit tx: Tx, client: ClientId, move: Move) {
  table_name = @table_of(client)

  // This is the only move that changes the seats, so it counts as a `join` does. The room keeps the
  // table's limit, but a connection's is kept here, since it covers every table.
  if move is :robots(_) { @spend_connection_allowance(client) }
  @rooms.at_to_edit(table_name).play(client, move)
  @deliver(edit tx, table_name)
}

pub fn Hall.due_tables(self, now: MonotonicTime) -> List<Name> {
  @rooms.keys_where((_, each) => each.is_due(now) or each.has_lapsed_hold(now))
}

// A player may have acted or left since the table was found to be due, so this asks again.
pub fn Hall.advance(edit self, edit tx: Tx, table_name: Name) {
  edit found = @rooms.get_to_edit(table_name) else return
  now = Clock.monotonic()
  while found.has_lapsed_hold(now) { found.end_hold(now) }
  if found.is_due(now) { found.advance() }
  @deliver(edit tx, table_name)
  @keep_or_close(table_name)
}

pub fn Hall.call_off(edit self, edit tx: Tx, table_name: Name) {
  edit found = @rooms.get_to_edit(table_name) else return
  found.end_game(view.called_off)
  @deliver(edit tx, table_name)
  @keep_or_close(table_name)
}

pub fn Hall.call_off_game_of(edit self, edit tx: Tx, client: ClientId) {
  if @clients.at(client).table_name is some(table_name) { @call_off(edit tx, table_name) }
}

fn Hall.table_of(self, client: ClientId) -> Name fails Refused {
  @clients.at(client).table_name else fail Refused { reason: "Sit down first: join NAME." }
}

fn Hall.assign_table(edit self, client: ClientId, table_name: Name) fails Refused {
  if @clients.at(client).table_name is not none {
    fail Refused { reason: "You're already at a table. Type leave first." }
  }

  @clients.at_to_edit(client).table_name = table_name
}

// If the table then refuses the line, this is dropped with the rest of the draft.
fn Hall.spend_connection_allowance(edit self, client: ClientId) fails Refused {
  edit allowance = @clients.at_to_edit(client).connection_allowance
  if allowance.try_take(connection_seating_pace, Clock.monotonic()) is :wait(_) {
    fail Refused { reason: "You're changing seats too fast. Try again soon." }
  }
}

fn Hall.unseat(edit self, edit tx: Tx, client: ClientId, table_name: Name, parting: Parting) {
  match parting {
    :chosen => @rooms.at_to_edit(table_name).leave(client)
    :cut_off => @rooms.at_to_edit(table_name).cut_off(client)
  }

  @clients.at_to_edit(client).table_name = none
  @deliver(edit tx, table_name)
  @keep_or_close(table_name)
}

// A table that's already unattended keeps its place, since it isn't counted against itself.
fn Hall.keep_or_close(edit self, table_name: Name) {
  if @rooms.at(table_name).is_anyone_connected() { return }
  @unattended.remove(table_name)
  if @rooms.at(table_name).is_anyone_held() and @unattended.size() < max_unattended {
    @unattended.put(table_name, ())
  } else {
    @rooms.remove(table_name)
  }
}

fn Hall.deliver(edit self, edit tx: Tx, table_name: Name) {
  notices = @rooms.at_to_edit(table_name).take_notices()
  for notice in notices { @tell(edit tx, notice.client, notice.text) }
}
