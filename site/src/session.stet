// The game that's being played.
import browser
import router
import extra/undo { History }
import ./kept
import ./pacing { Pace }
import ./place { Place, from_query }
import ./playback
import ./progress
import ./rules/campaign { levels }
import ./rules/drag { Haul }
import ./rules/forge { Forge, Puzzle, wild_recipe }
import ./rules/game { Game }
import ./rules/link { read_link }
import ./watching

pub var place = Place.volcano(0)
pub var puzzle = levels[0].puzzle()
pub var game = Game(@puzzle.plume)

// The games that Restart and Play from here have put aside, each with its own `cut_at`.
var put_aside = History<(Game, Size)>.new()

// How many gusts were kept of the last of those. Undo returns to it once it's back at that many.
var cut_at: Size = 0

// Par, and a hint that's read from the known solution, are only true of the puzzle's own plume.
tested claim @game.start == @puzzle.plume

tested claim if watching.replay is some(replay) {
  replay.game.start == @puzzle.plume and (watching.is_sent or replay.game == @game)
}

pub live par = @puzzle.solution.score()
pub live is_forging = @puzzle.plume.is_clear()

pub live can_blow = not @game.plume.is_clear() and not watching.is_open
pub live can_undo = not @game.turns.is_empty() or @put_aside.can_undo()

live requested = from_query(router.query("volcano"), router.query("wild"))

// The gusts of a replay that the address asks for.
live link = router.query("replay")

// Whether the player came here by a link that can't be played, and hasn't played on since.
pub var has_refused_link = false

task follow_address {
  restart on @requested, @link

  // A bare address is filled in, so that Back still returns to this volcano once it's cleared.
  next = @requested else :volcano(progress.first_uncleared())
  is_here = next == @place
  @place = next
  if not is_here { @has_refused_link = false }
  if @requested is none {
    @has_refused_link = @link is not none
    router.replace(@place.address())
  }

  if is_here and not @is_forging { return arrive(@puzzle) }
  match @place {
    :volcano(index) => arrive(levels[index].puzzle())
    :wild(number) => await begin_wild(number)
  }
}

// A browser may freeze a page that's left, and thaw it at Back. That's a new visit like any other.
task follow_returns {
  loop {
    shown_again = await window.next_pageshow()
    if not shown_again.persisted or @is_forging { continue }
    @has_refused_link = false
    arrive(@puzzle)
  }
}

fn begin_wild(number: u32) {
  blank = Puzzle.blank(wild_recipe.layers)
  begin(blank, Game(blank.plume))
  var wild = Forge(number, wild_recipe), pace = Pace()
  loop {
    if wild.step() is some(forged) { return arrive(forged) }
    await pace.breathe()
  }
}

pub fn go_to(next: Place) {
  if next == @place { close_replay() } else { router.push(next.address()) }
}

fn arrive(next: Puzzle) {
  if @requested is not none and @link is some(text) {
    if read_link(next.plume, text) is some(sent) { return watch_sent(next, sent) }
    @has_refused_link = true
    router.replace(@place.address())
  }

  begin(next, kept.open(@place, next.plume))
}

// The viewer's own game waits for Done, since even opening a kept game can drop it.
fn watch_sent(next: Puzzle, sent: Game) {
  claim never uses Storage

  begin(next, Game(next.plume))
  @has_refused_link = false
  watching.open_sent(sent)
}

fn begin(take next: Puzzle, take next_game: Game) {
  @game = next_game
  @puzzle = next
  @put_aside.clear()
  @cut_at = 0
  watching.close()
  playback.skip()
}

pub fn blow(haul: Haul, already_moved: F64 = 0.0) {
  if watching.is_open { return }
  gusts = haul.blow_in(edit @game)
  if gusts == 0 { return }
  if @place is :volcano(index) and @game.score() is some(score) { progress.record(index, score) }
  keep_game()
  playback.start(gusts, already_moved)
}

pub fn take_back() {
  if watching.is_open { return }
  if @game.turns.size == @cut_at and @put_aside.can_undo() {
    var latest = (@game, @cut_at)
    @put_aside.undo(edit latest)
    (@game, @cut_at) = latest
  } else if not @game.take_back() {
    return
  }

  keep_game()
  playback.skip()
}

pub fn start_over() {
  if not watching.is_open and not @game.turns.is_empty() { cut_game(0) }
}

// The gusts up to the replay's step, if that's a rest of the player's own game, and not the last.
pub live gusts_to_play_from: Size? = if not watching.is_sent
    and watching.replay is some(replay)
    and replay.is_at_rest()
    and replay.can_move(:next_step) {
  replay.step.gusts
} else {
  none
}

pub fn play_from_here() {
  gusts = @gusts_to_play_from else return
  watching.close()
  cut_game(gusts)
}

// This is a step like any other, so Undo brings the game back.
fn cut_game(gusts: Size) {
  @put_aside.record((@game, @cut_at))
  @cut_at = gusts
  @game.keep_first(gusts)
  keep_game()
  playback.skip()
}

fn keep_game() {
  kept.keep(@place, @game)
  progress.save_held()
  @has_refused_link = false
}

pub fn open_replay() {
  if watching.is_open or @game.turns.is_empty() { return }
  playback.skip()
  @has_refused_link = false
  watching.open_own(@game)
}

// A link's replay stays open until the ordinary address has brought the viewer's own game.
pub fn close_replay() {
  if watching.is_sent { router.push(@place.address()) } else { watching.close() }
}
