// What's said as people come and go.
part of view

pub fn seating(table_name: Str, names: [Text]) -> Text {
  "At table {table_name}: {names.join(", ")}.\n"
}

pub fn sits_down(name: Str, table_name: Str, names: [Text]) -> Text {
  "{name} sits down. {seating(table_name, names)}"
}

pub fn way_back(name: Str, table_name: Str, key: Str) -> Text {
  "If you're cut off, type: rejoin {name} {table_name} {key}\n"
}

pub fn leaves(name: Str) -> Text { "{name} leaves the table.\n" }

pub fn is_cut_off(name: Str, hold: Duration) -> Text {
  "{name} is cut off. Their seat is held for {hold.seconds()} seconds.\n"
}

pub fn robot_plays_on(name: Str) -> Text { "{name} leaves the table. A robot plays on for them.\n" }

pub fn is_back(name: Str) -> Text { "{name} is back.\n" }

pub const taken_back = "Your seat was taken back from another connection.\n"
