// Why the search finds only true solutions, and misses no better one.
part of solver

// Two plumes with the same fingerprint are the same.

spec fn spells(shape: Text, plume: Plume) -> Bool {
  shape.size == 2 * plume.cell_count()
    and (every cell in 0..plume.cell_count() {
      shape[2 * cell] == plume.charges[cell] + 'm'
        and shape[2 * cell + 1] == 2 * plume.heat[cell] + Int(plume.ash[cell]) + '0'
    })
}

proof fn one_plume_is_spelled(shape: Text, plume: Plume, other: Plume) {
  require spells(shape, plume) and spells(shape, other)
  claim plume == other
}

// What the search has found is true: a position's gusts lead to its plume.

spec fn is_on_the_way(played: Game, start: Plume, gusts: [Gust]) -> Bool {
  played.start == start
    and (every i in 0..min(played.turns.size, gusts.size) { played.turns[i].gust == gusts[i] })
}

// The game passes through this plume after that many turns, or else is still going on.
spec fn passes(played: Game, count: Size, plume: Plume) -> Bool {
  if played.turns.size < count { return not played.plume.is_clear() }
  plume_at(played.start, played.turns, count) == plume
}

spec fn leads_to(start: Plume, gusts: List<Gust>, plume: Plume) -> Bool {
  opaque

  plume.cell_count() == start.cell_count()
    and (every gust in gusts { gust.layer < start.layer_count() })
    and (every played: Game {
      if is_on_the_way(played, start, gusts) { passes(played, gusts.size, plume) }
    })
}

spec fn Position.is_true_of(self, start: Plume) -> Bool {
  leads_to(start, @gusts, @plume) and not @plume.is_clear()
}

spec fn Findings.are_true_of(self, start: Plume) -> Bool {
  (every position in @waiting { position.is_true_of(start) })
    and (if @best is some(solution) { solution.clears(start) })
}

spec fn turn_is_true_of(start: Plume, turn: Turn, gusts: List<Gust>) -> Bool {
  leads_to(start, gusts, turn.settled)
    and (if turn.settled.is_clear() { Solution { gusts, finale: turn.chain.size }.clears(start) })
}

spec fn Position.is_left_by(self, turn: Turn, gusts: List<Gust>) -> Bool {
  turn.gust.layer < @plume.layer_count()
    and turn.blown == @plume.blown(turn.gust)
    and gusts == @gusts + [turn.gust]
}

proof fn game_takes_the_turn(played: Game, position: Position, turn: Turn, gusts: List<Gust>) {
  require position.is_true_of(played.start) and position.is_left_by(turn, gusts)
  require is_on_the_way(played, played.start, gusts)
  claim passes(played, gusts.size, turn.settled)
  claim if played.turns.get(position.gusts.size) is some(taken) { taken.chain == turn.chain }

  prove passes(played, position.gusts.size, position.plume)

  if played.turns.get(position.gusts.size) is some(taken) {
    lightning.one_chain_is_lawful(taken, turn)
  }
}

proof fn turn_leads_on(start: Plume, position: Position, turn: Turn, gusts: List<Gust>) {
  require position.is_true_of(start) and position.is_left_by(turn, gusts)
  claim turn_is_true_of(start, turn, gusts)

  prove every played: Game {
    if is_on_the_way(played, start, gusts) { passes(played, gusts.size, turn.settled) }
  } by {
    game_takes_the_turn(played, position, turn, gusts)
  }

  prove every played: Game {
    if played.start == start and played.has_played(gusts) and turn.settled.is_clear() {
      played.score() == Score { gusts: gusts.size, finale: turn.chain.size }
    }
  }
}

// What `Findings.record` does.
spec fn is_recorded(
  before: Findings,
  after: Findings,
  shape: Text,
  turn: Turn,
  gusts: List<Gust>,
) -> Bool {
  is_best = turn.settled.is_clear() and turn.chain.size > (before.best?.finale else 0)
  goes_on = not turn.settled.is_clear() and gusts.size < before.max_gusts
  (every other: Text {
    after.tried.get(other)
      == if other == shape { some(gusts.size) } else { before.tried.get(other) }
  })
    and after.best
      == (if is_best { some(Solution { gusts, finale: turn.chain.size }) } else { before.best })
    and after.max_gusts == (if is_best { gusts.size } else { before.max_gusts })
    and (if goes_on {
      after.waiting.items() == before.waiting.items() + [Position { plume: turn.settled, gusts }]
    } else {
      after.waiting.items() == before.waiting.items()
    })
}

// The next position has left the queue, and nothing else has changed.
spec fn has_left(before: Findings, after: Findings) -> Bool {
  not before.waiting.is_empty()
    and after.waiting.items() == before.waiting.items()[1..]
    and identical(after, Findings { ..before, waiting: after.waiting })
}

// The search goes breadth first, so nothing that it has found is more than one gust past any
// position that's waiting.

spec fn Findings.are_in_order(self, limit: Size) -> Bool {
  (every later in 0..@waiting.size {
    every earlier in 0..later {
      0 <= @waiting[later].gusts.size - @waiting[earlier].gusts.size <= 1
    }
  })
    and (if @waiting.first() is some(next) {
      (every _, count in @tried { count <= next.gusts.size + 1 })
        and (@best is none or @max_gusts <= next.gusts.size + 1)
    })
    and (if @best is some(solution) {
      solution.gusts.size == @max_gusts and 0 < @max_gusts <= limit
    } else {
      @max_gusts == limit
    })
}

spec fn Findings.is_next(self, position: Position) -> Bool {
  @waiting.first() == position and position.gusts.size < @max_gusts
}

proof fn recording_keeps_order(
  before: Findings,
  after: Findings,
  shape: Text,
  turn: Turn,
  gusts: List<Gust>,
  position: Position,
  limit: Size,
) {
  require is_recorded(before, after, shape, turn, gusts)
  require before.are_in_order(limit)
    and before.is_next(position)
    and gusts.size == position.gusts.size + 1
  claim after.are_in_order(limit) and after.is_next(position)
}

proof fn leaving_keeps_order(before: Findings, after: Findings, limit: Size) {
  require before.are_in_order(limit) and has_left(before, after)
  claim after.are_in_order(limit)

  prove every i in 0..after.waiting.size { after.waiting[i] == before.waiting[i + 1] }
}

// The search drops nothing: each shape that it has tried has been scored, or will be gone on from.

spec fn Findings.has_tried(self, blown: Plume, count: Int) -> Bool {
  any shape, fewest in @tried { fewest <= count and spells(shape, blown) }
}

spec fn Findings.has_tried_all(self, plume: Plume, count: Int) -> Bool {
  every gust: Gust {
    if gust.layer < plume.layer_count() { @has_tried(plume.blown(gust), count + 1) }
  }
}

spec fn Findings.has_reached(self, plume: Plume, count: Int) -> Bool {
  plume.is_clear()
    or count >= @max_gusts
    or (any position in @waiting { position.plume == plume and position.gusts.size <= count })
    or @has_tried_all(plume, count)
}

spec fn Findings.has_followed(self, turn: Turn, count: Int) -> Bool {
  @has_reached(turn.settled, count)
    and (if turn.settled.is_clear() and turn.chain.size > 0 {
      is_as_good(@best, count, turn.chain.size)
    })
}

spec fn Findings.are_followed_up(self) -> Bool {
  every shape, count in @tried {
    every turn: Turn {
      if spells(shape, turn.blown) { @has_followed(turn, count) }
    }
  }
}

spec fn Findings.keeps_shapes(self, before: Findings) -> Bool {
  every shape, count in before.tried { @tried.get(shape) == count }
}

spec fn Findings.keeps_plumes(self, before: Findings) -> Bool {
  every plume: Plume {
    every count: Size {
      if before.has_reached(plume, count) { @has_reached(plume, count) }
    }
  }
}

proof fn recording_follows_up(
  before: Findings,
  after: Findings,
  shape: Text,
  turn: Turn,
  gusts: List<Gust>,
  position: Position,
  limit: Size,
) {
  require is_recorded(before, after, shape, turn, gusts)
  require before.are_in_order(limit)
    and before.is_next(position)
    and gusts.size == position.gusts.size + 1
  require before.are_followed_up() and spells(shape, turn.blown) and not before.tried.has(shape)
  claim after.keeps_shapes(before) and after.keeps_plumes(before) and after.are_followed_up()

  prove after.keeps_shapes(before)
  prove after.keeps_plumes(before)
  prove after.has_followed(turn, gusts.size)
  prove every other: Turn {
    if spells(shape, other.blown) { after.has_followed(other, gusts.size) }
  } by {
    one_plume_is_spelled(shape, turn.blown, other.blown)
    lightning.one_chain_is_lawful(turn, other)
  }
}

proof fn leaving_loses_nothing(before: Findings, after: Findings, position: Position) {
  require before.is_next(position) and before.has_tried_all(position.plume, position.gusts.size)
  require before.are_followed_up() and has_left(before, after)
  claim after.keeps_plumes(before) and after.are_followed_up()
}

proof fn tried_turn_is_followed(findings: Findings, turn: Turn, count: Size) {
  require findings.are_followed_up() and findings.has_tried(turn.blown, count)
  claim findings.has_followed(turn, count)

  prove every fewest in 0..count + 1 {
    if findings.has_followed(turn, fewest) { findings.has_followed(turn, count) }
  }
}

proof fn each_turn_is_followed(search: Search, played: Game, count: Size) {
  require search.findings.are_complete() and played.start == search.start
  require 0 < count <= min(played.turns.size, search.findings.max_gusts)
  claim search.findings.has_followed(played.turns[count - 1], count)

  if count > 1 { each_turn_is_followed(search, played, count - 1) }
  before = plume_at(played.start, played.turns, count - 1)
  prove search.findings.has_reached(before, count - 1)
  prove search.findings.has_tried_all(before, count - 1)
  tried_turn_is_followed(search.findings, played.turns[count - 1], count)
}

proof fn wind_alone_clears_nothing(played: Game) {
  require played.score() is not none
  claim played.turns[played.turns.size - 1].chain.size > 0
}

proof fn nothing_is_missed(search: Search) {
  require search.findings.are_complete()
  claim is_unbeaten(search.findings.best, search.start, search.limit)

  prove every played: Game {
    if played.start == search.start
        and played.score() is some(score)
        and score.gusts <= search.limit {
      is_as_good(search.findings.best, score.gusts, score.finale)
    }
  } by {
    if played.turns.size <= search.findings.max_gusts {
      each_turn_is_followed(search, played, played.turns.size)
      wind_alone_clears_nothing(played)
    }
  }
}
