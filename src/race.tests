import random
import ./order { orders }

test "fewer rolls win, then the distance past the line, then the lot" {
  paths: List<List<Int>> = [[9, 20], [9, 18, 27], [9, 21], [9, 20], [20]]
  expect "{judge(paths, Runner.all)}" == "duck, fox, tortoise, badger, hare"
  expect "{judge(paths, Runner.all.reversed())}" == "duck, fox, badger, tortoise, hare"
}

test "every finishing order can happen" {
  expect Runner.all.all(runner => die(runner).has(3))

  dead_heat = Runner.all.map(_ => List.filled_by(7, roll => 3 * (roll + 1)))
  for wanted in orders.list {
    expect judge(dead_heat, Runner.all.sorted_by(runner => wanted.place(runner))) == wanted
  }
}

test "a runner moves by its own die, and stops once it's over the line" (seed: Int) {
  var rng = random.new(seed)
  race = run(edit rng)
  for runner in Runner.all {
    var last = 0
    for square in race.paths[Int(runner)] {
      expect last < 20 and die(runner).has(square - last)
      last = square
    }

    expect last >= 20
  }
}

test "any runner can win, and each has the form that the manual gives it" {
  var rng = random.new(1)
  results = List.filled_by(1000, _ => run(edit rng).order)
  firsts = Runner.all.map(runner => results.count(result => result.place(runner) == 1))
  lasts = Runner.all.map(runner => results.count(result => result.place(runner) == 5))
  expect firsts.all(count => count >= 20)
  expect firsts[Int(Runner.tortoise)] < 100 and lasts[Int(Runner.tortoise)] < 150
  expect 280 < firsts[Int(Runner.hare)] and 280 < firsts[Int(Runner.fox)] < 390
  expect 280 < lasts[Int(Runner.duck)] < 400
}

test "the lot settles a dead heat either way" {
  var rng = random.new(1), outcomes = Set<Bool>()
  for _ in 0..1000 {
    Race { paths, order } = run(edit rng)
    (tortoise, badger) = (paths[Int(Runner.tortoise)], paths[Int(Runner.badger)])
    if tortoise.size == badger.size and tortoise.last() == badger.last() {
      outcomes.add(order.tortoise < order.badger)
    }
  }

  expect outcomes.size == 2
}
