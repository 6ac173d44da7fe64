// Which plume the player is at. This follows the page's address, forges a wild plume, and begins
// either the game that's kept there or a link's replay.
import browser
import router
import ./pacing { Pace }
import ./place { Place, from_query }
import ./progress
import ./rules/campaign { levels }
import ./rules/forge { Forge, Puzzle, wild_recipe }
import ./rules/game { Game }
import ./rules/link { read_link }
import ./saving
import ./session
import ./watching

pub var place = Place.volcano(0)

// Whether this place's wild plume is still being made.
pub var is_forging = false

live requested = from_query(router.query("volcano"), router.query("wild"))

// The gusts of a replay that the address asks for.
live link = router.query("replay")

pub fn go_to(next: Place) {
  if next == @place { close_replay() } else { router.push(next.address()) }
}

// A link's replay stays open until the ordinary address has brought the viewer's own game.
pub fn close_replay() {
  if watching.is_sent { router.push(@place.address()) } else { watching.close() }
}

task follow_address {
  restart on @requested, @link

  next = @requested else :volcano(progress.first_uncleared())
  if next == @place and not @is_forging { return arrive(session.puzzle) }
  @place = next
  match next {
    :volcano(index) => arrive(levels[index].puzzle())
    :wild(number) => arrive(await forge_wild(number))
  }
}

// A browser may freeze a page that's left, and thaw it at Back. That's a new visit like any other.
task follow_returns {
  loop {
    shown_again = await window.next_pageshow()
    if not shown_again.persisted or @is_forging { continue }
    tell_of_refusal.stop()
    arrive(session.puzzle)
  }
}

// An empty sky is shown meanwhile. It has no charge, so it takes no gusts.
fn forge_wild(number: u32) -> Puzzle {
  @is_forging = true
  blank = Puzzle.blank(wild_recipe.layers)
  session.begin(blank, Game(blank.plume))
  var wild = Forge(number, wild_recipe), pace = Pace()
  loop {
    if wild.step() is some(forged) { return forged }
    await pace.breathe()
  }
}

fn arrive(puzzle: Puzzle) {
  @is_forging = false
  if linked_game(puzzle) is some(sent) { return watch_sent(puzzle, sent) }
  session.begin(puzzle, saving.game_at(@place, puzzle.plume))
  if @link is not none { tell_of_refusal() }

  // A refused link is dropped from the address. A bare address is filled in, so that Back still
  // returns to this volcano once it's cleared.
  if @link is not none or @requested is none { router.replace(@place.address()) }
}

// Returns none if the address has no replay, names no plume, or lists gusts that can't be played.
fn linked_game(puzzle: Puzzle) -> Game? {
  if @requested is none { return none }
  read_link(puzzle.plume, try @link)
}

// The viewer's own game waits for Done, since even opening a kept game can drop it.
fn watch_sent(puzzle: Puzzle, sent: Game) {
  claim never uses Storage

  session.begin(puzzle, Game(puzzle.plume))
  watching.open_sent(sent)
}

// The page says that a link was refused until the player changes the game, opens a replay or
// leaves.
pub live has_refused_link = tell_of_refusal.running

action tell_of_refusal() {
  restart if running

  // Every change to a game changes its length, which is cheap to compare after each event.
  (here, gusts) = (@place, session.game.turns.size)
  await until session.game.turns.size != gusts or watching.is_open or @place != here
}
