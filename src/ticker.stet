// Moves each game on when its deadline passes.
import shared_state
import tasks
import ./hall { Shared }

pub fn run() {
  while tasks.sleep(250ms) is :woke {
    for table_name in shared_state.read(Shared, state => state.due_tables(Clock.monotonic())) {
      // A bug at one table ends its game, and the others carry on.
      tasks.isolated(() => {
        shared_state.change(Shared, (state, tx) => state.advance(edit tx, table_name))
      }) catch why {
        Log.line("the game at table {table_name} failed: {why}")
        shared_state.change(Shared, (state, tx) => state.call_off(edit tx, table_name))
      }
    }
  }
}
