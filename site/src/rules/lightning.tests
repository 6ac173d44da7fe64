import random
import ./chart { read_gusts, read_plume }
import ./plume { Ash, Charge, Heat, Wind }

fn last_turn(chart: Str, gusts: Str) -> Turn {
  var now = read_plume(chart), turns = List<Turn>()
  for gust in read_gusts(gusts) {
    turn = take_turn(now, gust)
    now = turn.settled
    turns.push(turn)
  }

  turns.pop() else panic("there were no gusts")
}

test "a bolt fires when its path costs exactly its supply, and not when it costs one more" {
  expect next_flash(read_plume("+3 # -2 . . . . . ."))?.bolt.path == some([0, 1, 2])
  expect next_flash(read_plume("+3 # . -2 . . . . .")) is none
}

test "the larger pocket keeps what the smaller couldn't cancel" {
  expect last_turn("+3 . -1 . . . . . .", "1R").settled.charges == [0, 2, 0, 0, 0, 0, 0, 0, 0]
}

test "like charges never flash" {
  expect next_flash(read_plume("+9 +9 . . . . . . .")) is none
  expect next_flash(read_plume("-9 -9 . . . . . . .")) is none
}

fn first_bolt(chart: Str) -> (Size, Size)? {
  next_flash(read_plume(chart)).map(flash => (flash.bolt.from, flash.bolt.to))
}

test "the cheapest bolt fires first, even if it's longer, weaker or later in reading order" {
  expect first_bolt("-9 # +2 . . -2 . . .") == (2, 5)
  expect first_bolt("+9 # -2 . . +2 . . .") == (5, 2)
}

test "a tie goes to the first negative pocket, and only then to the first positive one" {
  expect first_bolt("-2 . +1 . -2 . . . .") == (2, 0)
  expect first_bolt("+2 . -1 . +2 . . . .") == (0, 2)
  crossed = """
    +1  .  .  .  .  .  .  . -1
      -1  .  .  .  .  .  .  . +1
    """
  expect first_bolt(crossed) == (17, 8)
}

test "a second bolt forks from the channel of the first" {
  turn = last_turn(
    """
      .  .  .  .  .  .  .  .  .
       +4  .  .  . -3  .  .  .  .
      .  .  .  .  .  . -1  .  .
      """,
    "3L",
  )
  expect turn.chain.map(flash => flash.bolt.path) == [[9, 10, 11, 12, 13], [9, 10, 11, 12, 13, 23]]
  expect turn.settled.is_clear()
}

test "a channel carries a bolt two turns later, but not three" {
  // The first gust leaves a channel along the top. Later, a -1 and a +1 are blown under its ends.
  chart = """
    +2  .  . -2  .  .  .  .  .
       #  #  #  #  .  .  .  . +1
     .  .  .  .  .  .  .  .  .
       .  .  .  .  .  .  .  .  .
    """
  for waits in 0..=2 {
    var now = last_turn(chart, "4R" + " 4R".repeat(waits)).settled
    now.charges[11] = -1
    now.ash[11] = :thin
    turn = take_turn(now, Gust { layer: 1, wind: :right })
    expect turn.settled.is_clear() == (waits < 2)
    expect turn.chain.all(flash => flash.bolt.path == [9, 1, 2, 3, 12])
  }
}

// The rest of this file is a slow model of a turn, which shares no code with the real one. It finds
// neighbors by measuring, and compares whole paths.

fn are_beside(a: Int, b: Int) -> Bool {
  across = F64(a % 9 - b % 9) + 0.5 * F64(a / 9 % 2 - b / 9 % 2)
  down = 0.866 * F64(a / 9 - b / 9)
  a != b and across * across + down * down < 1.1
}

fn model_rank(now: Plume, path: List<Int>) -> (Int, Int, List<Int>) {
  cost =
    path.sum(cell => if now.heat[cell] > 0 { 0 } else if now.ash[cell] == :thick { 3 } else { 1 })
  (cost, path.size, path)
}

fn model_paths(now: Plume, from: Int) -> List<List<Int>> {
  var best = List.filled(now.ash.size, List<Int>()), waiting = Deque<List<Int>>()
  waiting.push_back([from])
  while waiting.pop_front() is some(path) {
    end = path[path.size - 1]
    if not best[end].is_empty() and model_rank(now, best[end]) <= model_rank(now, path) { continue }
    best[end] = path
    for next in 0..best.size {
      if are_beside(end, next) { waiting.push_back(path + [next]) }
    }
  }

  best
}

fn model_chain(edit now: Plume) -> List<List<Int>> {
  var chain = List<List<Int>>()
  loop {
    var bolts = List<(Int, Int, Int, List<Int>)>()
    for start, positive in now.charges {
      if positive <= 0 { continue }
      for end, way in model_paths(now, start) {
        cost = model_rank(now, way).0
        if now.charges[end] < 0 and cost <= positive - now.charges[end] {
          bolts.push((cost, end, start, way))
        }
      }
    }

    (_, to, from, path) = bolts.min() else return chain
    while now.charges[from] > 0 and now.charges[to] < 0 {
      now.charges[from] -= 1
      now.charges[to] += 1
    }

    for cell in path { now.heat[cell] = 3 }
    chain.push(path)
  }
}

fn model_blow(edit now: Plume, gust: Gust) {
  for step in 0..8 {
    cell = 9 * gust.layer + if gust.wind == :left { step } else { 7 - step }
    now.ash.swap(cell, cell + 1)
    now.charges.swap(cell, cell + 1)
  }
}

fn compare_turn(edit model: Plume, gust: Gust) {
  turn = take_turn(model, gust)
  model_blow(edit model, gust)
  paths = model_chain(edit model)
  for cell in 0..model.heat.size { model.heat[cell] = max(model.heat[cell] - 1, 0) }
  expect turn.chain.map(flash => flash.bolt.path.map(cell => Int(cell))) == paths
  expect turn.settled == model
}

test "turns agree with the slow model" (seed: u16) {
  var rng = random.new(seed)
  var model = Plume {
    ash: List.filled_by(36, _ => if rng.chance(0.5) { Ash.thick } else { Ash.thin }),
    charges: List.filled_by(36, _ => Charge(if rng.chance(0.25) { rng.below(9) - 4 } else { 0 })),
    heat: List.filled(36, Heat(0)),
  }

  for _ in 0..5 {
    gust = Gust { layer: rng.below(4), wind: if rng.chance(0.5) { Wind.left } else { Wind.right } }
    compare_turn(edit model, gust)
  }
}

test "a turn ends, and agrees with the model, when the tallest plume is charged in every cell" {
  var model = read_plume("+9 -8 -9 +7 +1 ".repeat(10) + "-1 +9 -9 +1")
  compare_turn(edit model, Gust { layer: 5, wind: :left })
  expect model.is_clear()
}
