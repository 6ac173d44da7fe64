// Searches for the best way to clear a plume.
import ./game { Score }
import ./lightning { take_turn }
import ./plume { Gust, Plume, Wind }

pub data Solution { gusts: List<Gust>, finale: Size }

pub fn Solution.score(self) -> Score { Score { gusts: @gusts.size, finale: @finale } }

data Position { plume: Plume, gusts: List<Gust> }

// A breadth-first search. It goes a step at a time, so that a page can draw between the steps.
pub type Search {
  // Once the search is over, this has the fewest gusts, and the longest finale of any that do.
  pub readonly best: Solution?,
  max_gusts: Size,
  waiting: Deque<Position>,
  tried: Set<Text>,
}

pub fn Search.new(start: Plume, max_gusts: Size) -> Search {
  var waiting = Deque<Position>()
  waiting.push_back(Position { plume: start, gusts: [] })
  Search { best: none, max_gusts, waiting, tried: Set() }
}

// Tries every gust from one more position. Returns false once the search is over.
pub fn Search.step(edit self) -> Bool {
  position = @waiting.pop_front() else return false
  if position.gusts.size >= @max_gusts { return false }
  for layer in 0..position.plume.layer_count() {
    for wind in Wind.all { @try_gust(position, Gust { layer, wind }) }
  }

  true
}

fn Search.try_gust(edit self, position: Position, gust: Gust) {
  // Gusts in another order often blow a plume into the same shape, and lightning is the slow part.
  shape = fingerprint(position.plume.blown(gust))
  if @tried.has(shape) { return }
  @tried.add(shape)

  turn = take_turn(position.plume, gust)
  gusts = position.gusts + [gust]
  if turn.settled.is_clear() {
    @max_gusts = gusts.size
    if turn.chain.size > (@best?.finale else 0) {
      @best = Solution { gusts, finale: turn.chain.size }
    }
  } else if gusts.size < @max_gusts {
    @waiting.push_back(Position { plume: turn.settled, gusts })
  }
}

// Two letters for each cell, which are much quicker to compare than the plume itself.
fn fingerprint(plume: Plume) -> Text {
  var text = ""
  for cell, charge in plume.charges {
    text.push(u8(charge + 'm'))
    text.push(u8(2 * plume.heat[cell] + Int(plume.ash[cell]) + '0'))
  }

  text
}

// The whole search at once, for tests.
pub fn solve(start: Plume, max_gusts: Size) -> Solution? {
  var search = Search(start, max_gusts)
  while search.step() {}
  search.best
}
