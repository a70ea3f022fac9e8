// Runs a race by dice.
import random { Rng }
import ./order { Order, Place, Runner }

pub const track_length = 20

// Every die has a 3, so all five can cross the line together and draw lots. That makes each of the
// finishing orders possible.
pub table die(runner: Runner) -> [Int; 6] {
  :tortoise => [2, 3, 3, 3, 3, 4]
  :hare     => [0, 0, 0, 3, 7, 9]
  :fox      => [1, 2, 3, 4, 5, 6]
  :badger   => [1, 1, 3, 3, 5, 5]
  :duck     => [0, 1, 2, 3, 3, 8]
}

// A path is the square that a runner is on after each of its rolls, until it's over the line.
// `paths` is in the order of `Runner.all`.
pub data Race { paths: List<List<Int>>, order: Order }

pub fn run(edit rng: Rng) -> Race {
  paths = Runner.all.map(runner => roll_to_the_line(runner, edit rng))
  var lots = Runner.all.map(runner => runner)
  rng.shuffle(edit lots)
  Race { paths, order: judge(paths, lots) }
}

fn roll_to_the_line(runner: Runner, edit rng: Rng) -> List<Int> {
  var path = List<Int>(), square = 0
  while square < track_length {
    square += die(runner)[rng.below(6)]
    path.push(square)
  }

  path
}

// The fewest rolls come first, then the furthest past the line, and then the earliest in `lots`.
fn judge(paths: [List<Int>], lots: [Runner]) -> Order {
  ranking = lots.sorted_by(runner => {
    path = paths[Int(runner)]
    (path.size, -path[path.size - 1])
  })

  Order {
    tortoise: place_in(ranking, :tortoise),
    hare: place_in(ranking, :hare),
    fox: place_in(ranking, :fox),
    badger: place_in(ranking, :badger),
    duck: place_in(ranking, :duck),
  }
}

fn place_in(ranking: [Runner], runner: Runner) -> Place {
  1 + (ranking.find(runner) else panic("every runner draws a lot"))
}

// Once only one runner is short of the line, every place is known.
pub fn Race.is_decided_after(self, rolls: Int) -> Bool {
  @paths.count(path => path.size > rolls) <= 1
}
