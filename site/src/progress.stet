// The player's records, which give the medals. They're saved in the browser, or held until they can
// be.
import json
import storage
import ./rules/campaign { levels }
import ./rules/game { Score }
import ./rules/records { Best, Progress, read_progress }

const progress_key = "progress"

// This is only for reading, since a slot whose own save has failed stops hearing other tabs.
live saved = storage.slot(progress_key, Progress {}, from_text: read_progress)

// The wins that have yet to be saved.
var held = Progress {}

live earned = @saved.value.joined(@held)
pub live has_unsaved = @earned != @saved.value

pub fn best_at(index: Size) -> Score? {
  best = try @earned.by_volcano.get(levels[index].name)
  Score { gusts: best.fewest_gusts, finale: best.longest_finale }
}

pub fn first_uncleared() -> Size {
  levels.find_where(level => not @earned.by_volcano.has(level.name)) else 0
}

pub fn add_win(index: Size, score: Score) {
  var win = Progress {}
  win.by_volcano[levels[index].name] = Best {
    fewest_gusts: score.gusts,
    longest_finale: score.finale,
  }

  @held = @held.joined(win)
  save_held()
}

pub fn save_held() {
  if @held.by_volcano.is_empty() { return }
  @saved.read_again()
  if @has_unsaved {
    before = Storage.get(:local, progress_key)
    if not Storage.set(:local, progress_key, json.encode(@earned)) { return }
    if before is some(text) { set_aside_if_damaged(text) }
    @saved.read_again()
  }

  @held = Progress {}
}

// If there's room, this leaves a copy of text that couldn't be read in full, as a slot's save does.
fn set_aside_if_damaged(text: Str) {
  found = read_progress(text)
  if found is some(progress) and json.encode(progress) == text { return }
  suffix = if found is none { "unread" } else { "replaced" }
  _ = Storage.set(:local, "{progress_key}.{suffix}", text)
}
