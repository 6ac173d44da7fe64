import random
import ./chart { read_plume }
import ./game { play }
import ./plume { Wind }
import ./stranded { is_stranded }

// Every score that a game can reach within some more gusts, found by trying them all.
fn all_scores(so_far: Game, gusts_left: Int) -> List<Score> {
  if so_far.score() is some(score) { return [score] }
  var scores = List<Score>()
  if gusts_left <= 0 { return scores }
  for layer in 0..so_far.plume.layer_count() {
    for wind in Wind.all {
      var next = copy so_far
      next.blow(Gust { layer, wind })
      scores.append(all_scores(next, gusts_left - 1))
    }
  }

  scores
}

fn shuffled_plume(seed: Int) -> Plume {
  var rng = random.new(seed)
  var words =
    ("+3 +1 +1 -2 -2 -1" + " #".repeat(8) + " .".repeat(13)).words().list().map(word => Text(word))
  rng.shuffle(edit words)
  read_plume(words.join(" "))
}

test "the search finds the best of all the games that can be played" (seed: u16) {
  start = shuffled_plume(seed)
  best = all_scores(Game(start), 3).min_by(score => (score.gusts, -score.finale))
  found = solve(start, 3)
  expect found.map(solution => solution.score()) == best
  if found is some(solution) { expect play(start, solution.gusts).score() == best }
}

test "in thin ash, a pair is called stranded just when nothing can clear it" {
  for cell in 1..36 {
    var start = read_plume("+2" + " .".repeat(35))
    start.charges[cell] = -2
    expect is_stranded(start) == (solve(start, 4) is none)
  }
}
