// Sitting down at a table, adding robots, and the limits on seat changes.
import tasks
import server/scenarios { checkpoint, close, wait, write_bytes }
import ../main { with_server }
import ../manual
import ./helpers { ann_leaves, greeting, masked, prices, receive, send, way_back }

const own_pace = "! You're changing seats too fast. Try again soon.\n"
const table_pace = "! The seats at table lob are changing too fast. Try again soon.\n"

// What a pest does over and over, on one connection.
type Antic = sit_down | sit_elsewhere | get_up | set_robots | take_seat_back

type Antics = List<Antic> where it.size <= 6

test "players see who comes and goes at their own table" with scenarios {
  with_server(() => {
    expect receive("ann") == manual.welcome
    expect masked(send("ann", "join Ann"))
      == "ann sits down. At table main: ann.\n{greeting("ann", "main")}"
    expect masked(send("cy", "join cy den")).ends_with("At table den: cy.\n{greeting("cy", "den")}")
    expect masked(send("bo", "join bo"))
      .ends_with("bo sits down. At table main: ann, bo.\n{greeting("bo", "main")}")
    expect receive("ann") == "bo sits down. At table main: ann, bo.\n"

    close("bo")
    expect receive("ann") == "bo leaves the table.\n"
    expect receive("cy") == ""
    expect masked(send("ann", "leave\njoin ann den"))
      .ends_with("At table den: cy, ann.\n{greeting("ann", "den")}")
  })
}

test "clients that join at once can't share a name or overfill a table" with scenarios {
  with_server(() => {
    simulate(only: [], () => {
      twins = tasks.map_index(3, i => send("twin{i}", "join ann"))
      expect twins.count(reply => reply.contains("! That name is taken")) == 2

      crowd = tasks.map_index(7, i => send("guest{i}", "join guest{i}"))
      expect crowd.count(reply => reply.contains("! That table is full")) == 2
    })
  })
}

test "a game needs two players, and nobody can join it late" with scenarios {
  with_server(() => {
    expect send("ann", "join ann\nready").ends_with("! The game hasn't started. Type start.\n")
    expect send("ann", "start").starts_with("! You need a rival.")
    expect send("bo", "join bo\nstart").contains("Round 1 of 3: post your prices")
    expect send("ann", "start").ends_with("240 seconds left.\n! The game has already started.\n")
    expect send("cy", "join cy").contains("! That table is in a game.")

    // The table goes when its last hold runs out.
    for name in ["ann", "bo"] { close(name) }
    wait(91s)
    expect send("cy", "join cy").starts_with("cy sits down. At table main: cy.\n")
  })
}

test "robots fill free seats, under names that aren't taken" with scenarios {
  with_server(() => {
    expect send("a", "join bayes\nrobots 6").ends_with("! There's only room for 5 robots.\n")
    expect send("a", "robots 5") == "At table main: bayes, aesop, pascal, ramsey, venn, zeno.\n"
    expect send("a", "robots 1") == "At table main: bayes, aesop.\n"
    expect send("a", "start\nrobots 0").ends_with("! The game has already started.\n")
    expect send("a", "{prices(45, 55)}\nready").contains("the hunt")
  })
}

test "robots take up seats, and give way to a smaller count" with scenarios {
  with_server(() => {
    _ = send("ann", "join ann lob\nrobots 5")
    expect send("bo", "join bo lob")
      .ends_with("! That table is full. Try another: join bo TABLE.\n")
    _ = send("ann", "robots 4")
    expect send("bo", "join bo lob")
      .starts_with("bo sits down. At table lob: ann, aesop, bayes, pascal, ramsey, bo.\n")
    expect send("bo", "robots 5") == "! There's only room for 4 robots.\n"
    expect send("bo", "robots 1") == "At table lob: ann, bo, aesop.\n"
  })
}

test "a connection has 10 seat changes at all tables together, and refused ones are free"
    with scenarios {
  with_server(() => {
    _ = send("ann", "join ann lob")
    seen = send(
      "zed",
      "join ann lob\n".repeat(20)
        + "robots 1\n"
        + "join zed lob\nrobots 9\nleave\n".repeat(10)
        + "join zed lob\njoin zed den",
    )
    expect seen.count("! That name is taken at this table.\n") == 20
    expect seen.count("zed sits down.") == 10
    expect seen.ends_with("zed leaves the table.\n{own_pace}{own_pace}")
    expect send("bo", "join bo lob").contains("bo sits down. At table lob: ann, bo.\n")

    wait(2s)
    expect send("zed", "join zed lob").starts_with("zed sits down. At table lob: ann, bo, zed.\n")
  })
}

test "start, leave and rejoin need no seat change, and give none back" with scenarios {
  with_server(() => {
    anns_line = way_back(send("ann", "join ann lob"))
    _ = send("bo", "join bo lob")
    expect send("ann", "robots 1\n".repeat(10)).ends_with("ann, bo, aesop.\n{own_pace}")
    expect send("ann", "start\nleave\n{anns_line}").contains("{ann_leaves}ann is back.\n")
    expect send("ann", "leave\njoin ann den").ends_with("{ann_leaves}{own_pace}")
  })
}

test "three connections at once can use up a table's limit, which costs a fourth nothing"
    with scenarios {
  with_server(() => {
    names = ["ann", "bo", "cy"]
    replies = simulate(only: [], () => {
      tasks.map(names, name => send(name, "join {name} lob\n{"robots 0\n".repeat(9)}"))
    })

    for reply in replies {
      expect reply.contains("sits down.") and not reply.contains("!")
    }

    expect send("di", "join di lob\n".repeat(20)) == manual.welcome + table_pace.repeat(20)
    wait(1s)
    expect send("di", "join di lob").starts_with("di sits down.")
  })
}

test "a stranger who keeps setting robots can't keep anyone from sitting down" with scenarios {
  set_time_limit(120s)
  with_server(() => {
    _ = send("ann", "join ann lob")
    start = checkpoint().at
    burst = send("zed", "join zed lob\n{"robots 0\n".repeat(40)}")
    var worked_at = List<Int>()  // in seconds
    while checkpoint().at - start < 60_500 {
      if write_bytes("zed", "robots 0\n", 20ms).bytes() != own_pace {
        worked_at.push((checkpoint().at - start) / 1000)
      }
    }

    expect send("bo", "join bo lob").contains("bo sits down. At table lob: ann, zed, bo.\n")
    expect send("ann", "robots 2").ends_with("At table lob: ann, zed, bo, aesop, bayes.\n")
    expect burst.ends_with("At table lob: ann, zed.\n".repeat(9) + own_pace.repeat(31))
    expect worked_at == List.filled_by(30, i => 2 * (i + 1))
  })
}

test "a stranger's flood of lines can't get a player dropped for falling behind" with scenarios {
  set_time_limit(120s)
  with_server(() => {
    for name in ["ann", "eve"] { _ = send(name, "join {name}") }
    _ = send("eve", "robots 4\n".repeat(3000))
    was_dropped = receive("ann").contains("You fell too far behind")
    expect not was_dropped
    expect send("ann", "look").starts_with("At table main: ann, eve, ")
  })
}

test "whatever one connection keeps doing, others can change a table's seats 20 times at once" (
  antics: Antics,
  pauses: [u8; 3],
) with scenarios {
  set_time_limit(120s)
  with_server(() => {
    _ = send("ann", "join ann lob")
    var zeds_line = way_back(send("zed", "join zed lob"))
    wait(2s)
    for pause in pauses {
      wait(50ms * Int(pause))
      lines = antics.map(antic => match antic {
        :sit_down => Text("join zed lob")
        :sit_elsewhere => "join zed den"
        :get_up => "leave"
        :set_robots => "robots 1"
        :take_seat_back => zeds_line
      })

      seen = send("zed", "{lines.join("\n")}\n".repeat(30))
      if seen.lines().last_where(line => line.contains("type: rejoin")) is some(line) {
        zeds_line = way_back(line)
      }
    }

    expect not send("ann", "robots 2\n".repeat(10)).contains("too fast")
    expect not send("bo", "join bo lob\nleave\n".repeat(10)).contains("too fast")
  })
}
