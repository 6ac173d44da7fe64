// Searches for the best way to clear a plume.
import ./game { Game, Score, plume_at }
import ./lightning { Turn, take_turn }
import ./plume { Gust, Plume }

part proofs/solver

pub data Solution { gusts: List<Gust>, finale: Size }

pub fn Solution.score(self) -> Score { Score { gusts: @gusts.size, finale: @finale } }

// Playing the solution's gusts clears the plume with the last of them, and with that finale.
pub spec fn Solution.clears(self, start: Plume) -> Bool {
  (every gust in @gusts { gust.layer < start.layer_count() })
    and (every played: Game {
      if played.start == start and played.has_played(@gusts) { played.score() == @score() }
    })
}

// Fewer gusts are better, and then a longer finale.
spec fn is_as_good(best: Solution?, gusts: Int, finale: Int) -> Bool {
  best is some(solution) and (solution.gusts.size, -solution.finale) <= (gusts, -finale)
}

// No game of at most `limit` gusts beats `best`. If that's none, no such game clears the plume.
pub spec fn is_unbeaten(best: Solution?, start: Plume, limit: Size) -> Bool {
  every played: Game {
    if played.start == start and played.score() is some(score) and score.gusts <= limit {
      is_as_good(best, score.gusts, score.finale)
    }
  }
}

data Position { plume: Plume, gusts: List<Gust> }

data Findings {
  best: Solution? = none,
  // This drops from the search's limit once a solution has been found.
  max_gusts: Size,
  waiting: Deque<Position> = Deque(),
  // Each shape that the plume has been blown into, with the fewest gusts that it took.
  tried: Map<Text, Size> = Map(),
}

// A breadth-first search. It goes a step at a time, so that a page can draw between the steps.
pub type Search { pub readonly start: Plume, pub readonly limit: Size, findings: Findings }
  claim @findings.are_true_of(@start)
  claim @findings.are_in_order(@limit)
  claim @findings.are_followed_up() and @findings.has_reached(@start, 0)

pub fn Search.new(start: Plume, limit: Size) -> Search {
  claim result.start == start and result.limit == limit

  var findings = Findings { max_gusts: limit }
  if not start.is_clear() {
    findings.waiting.push_back(Position { plume: start, gusts: [] })
  }

  Search { start, limit, findings }
}

// Once the search is over, this has the fewest gusts, and the longest finale of any that do.
pub fn Search.best(self) -> Solution? {
  claim if result is some(solution) {
    solution.clears(@start) and 0 < solution.gusts.size <= @limit
  }

  @findings.best
}

// Tries every gust from one more position. Returns false once the search is over.
pub fn Search.step(edit self) -> Bool {
  claim @start == old @start and @limit == old @limit
  claim result or is_unbeaten(@best(), @start, @limit)

  if @findings.are_complete() {
    proof nothing_is_missed(self)
    return false
  }

  position = copy @findings.waiting[0]
  for layer in 0..position.plume.layer_count() {
    invariant @start == old @start and @limit == old @limit and @findings.is_next(position)
    invariant every gust: Gust {
      if gust.layer < layer {
        @findings.has_tried(position.plume.blown(gust), position.gusts.size + 1)
      }
    }

    @try_gust(position, Gust { layer, wind: :left })
    @try_gust(position, Gust { layer, wind: :right })
  }

  spec before = @findings
  @findings.waiting.pop_front()
  proof leaving_keeps_order(before, @findings, @limit)
  proof leaving_loses_nothing(before, @findings, position)
  true
}

fn Findings.are_complete(self) -> Bool {
  @waiting.is_empty() or @waiting[0].gusts.size >= @max_gusts
}

fn Search.try_gust(edit self, position: Position, gust: Gust) {
  proved require @findings.is_next(position) and gust.layer < position.plume.layer_count()
  claim @start == old @start and @limit == old @limit and @findings.is_next(position)
  claim @findings.keeps_shapes(old @findings)
  claim @findings.has_tried(position.plume.blown(gust), position.gusts.size + 1)

  // Gusts in another order often blow a plume into the same shape, and lightning is the slow part.
  shape = fingerprint(position.plume.blown(gust))
  if @findings.tried.has(shape) { return }

  turn = take_turn(position.plume, gust)
  gusts = position.gusts + [gust]
  proof turn_leads_on(@start, position, turn, gusts)
  spec before = @findings
  @findings.record(shape, turn, gusts)
  proof recording_keeps_order(before, @findings, shape, turn, gusts, position, @limit)
  proof recording_follows_up(before, @findings, shape, turn, gusts, position, @limit)
}

fn Findings.record(edit self, shape: Text, turn: Turn, gusts: List<Gust>) {
  claim is_recorded(old self, self, shape, turn, gusts)

  @tried[shape] = gusts.size
  if turn.settled.is_clear() {
    if turn.chain.size > (@best?.finale else 0) {
      @best = Solution { gusts, finale: turn.chain.size }
      @max_gusts = gusts.size
    }
  } else if gusts.size < @max_gusts {
    @waiting.push_back(Position { plume: turn.settled, gusts })
  }
}

// Two letters for each cell, which are much quicker to compare than the plume itself.
fn fingerprint(plume: Plume) -> Text {
  claim spells(result, plume)

  var text = ""
  for cell, charge in plume.charges {
    text.push(u8(charge + 'm'))
    text.push(u8(2 * plume.heat[cell] + Int(plume.ash[cell]) + '0'))
  }

  text
}

// The whole search at once, for tests.
pub fn solve(start: Plume, max_gusts: Size) -> Solution? {
  claim if result is some(solution) { solution.clears(start) }
  claim is_unbeaten(result, start, max_gusts)

  var search = Search(start, max_gusts)
  while search.step() {}
  search.best()
}
