// Handles one connection: it runs each line that arrives, and sends what's in the client's outbox.
import net
import shared_state { Tx }
import tasks
import server/listener
import ./command { Command }
import ./hall { Hall, Parting, Shared }
import ./manual
import ./room { ClientId }

const max_line_size = 512

pub const options: listener.Options = listener.Options {
  idle_timeout: 30m,
  shutdown_timeout: 4s,
  files_per_connection: 0,
  memory_per_connection: 192 << 10,  // a full outbox, another that's being sent, and a table
  limits: tasks.Limits { cpu: :per_slice(10s), memory: 4 << 20 },
}

// However the connection ends, its Visit is dropped, and that frees or holds the client's seat.
unique type Visit { client: ClientId } cleanup disconnect(client, :cut_off)

// If a bug stops the client from leaving their game, that game ends so that they can.
fn disconnect(client: ClientId, parting: Parting) {
  tasks.isolated(() => {
    shared_state.change(Shared, (state, tx) => state.disconnect(edit tx, client, parting))
  }) catch why {
    if why.reason is :panic {
      Log.line("a client couldn't leave their game: {why}")
      shared_state.change(Shared, (state, tx) => state.call_off_game_of(edit tx, client))
    }

    shared_state.change(Shared, (state, tx) => state.disconnect(edit tx, client, parting))
  }
}

pub fn handle_connection(edit connection: listener.Connection) {
  visit = Visit { client: shared_state.change(Shared, (state, _) => state.connect()) }
  connection.send(manual.welcome)
  loop {
    outbox = shared_state.change(Shared, (state, _) => state.take_outbox(visit.client))
    connection.send(outbox.text)
    if outbox.is_last { return }

    connection.mark_idle()
    line = connection.read_line_or(
      max_line_size,
      hall.output_for(visit.client),
      () => shared_state.read(Shared, state => state.has_output(visit.client)),
    ) else continue

    // People make typing mistakes, so a bad line doesn't cost them their seat.
    {
      request = command.parse(line)
      if request is :quit {
        disconnect(visit.client, :chosen)
        return connection.send("Goodbye.\n")
      }

      shared_state.change(Shared, (state, tx) => run(edit state, edit tx, visit.client, request))
    } catch command.Refused(refused) {
      reply = "! {refused.reason}\n"
      shared_state.change(Shared, (state, tx) => state.tell(edit tx, visit.client, reply))
    }
  }
}

fn run(edit state: Hall, edit tx: Tx, client: ClientId, request: Command) {
  match request {
    :nothing | :quit => {}
    :help => state.tell(edit tx, client, manual.help)
    :rules => state.tell(edit tx, client, manual.rules)
    :join(name, table_name) => state.join(edit tx, client, name, table_name)
    :rejoin(name, table_name, key) => state.rejoin(edit tx, client, name, table_name, key)
    :leave => state.leave(edit tx, client)
    :play(move) => state.play(edit tx, client, move)
  }
}

pub fn send_goodbye(socket: net.Conn, reason: listener.EndReason) {
  _ = Net.write(socket, match reason {
    :full => "The server is full. Try again later.\n"
    :draining => "The server is shutting down. Goodbye.\n"
    :idle => "You've been silent for too long. Goodbye.\n"
    :too_long => "That line is too long. Goodbye.\n"
    :stopped(_) | :closed | :aborted => return
  })
}
