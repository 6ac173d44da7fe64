// The player's best scores, which are saved in the browser.
import json { Json }
import storage
import ./rules/campaign { levels }
import ./rules/game { Score }

// The two records for a volcano may come from different games.
data Best { fewest_gusts: Size, longest_finale: Size }
Best is Json

data Progress { by_volcano: Map<Text, Best> = Map() }
Progress is Json { is_saved = true }

const progress_key = "progress"

// This is only for reading, since a slot whose own save has failed stops hearing other tabs.
live saved = storage.slot(progress_key, Progress {}, from_text: read_progress)

// The wins that have yet to be saved.
var held = Progress {}

live earned = @saved.value.joined(@held)
pub live has_unsaved = @earned != @saved.value

spec fn Progress.is_as_good_as(self, other: Progress) -> Bool {
  every name, record in other.by_volcano {
    @by_volcano.get(name) is some(best)
      and best.fewest_gusts <= record.fewest_gusts
      and best.longest_finale >= record.longest_finale
  }
}

// Each volcano keeps the fewest gusts and the longest finale from either.
fn Progress.joined(self, other: Progress) -> Progress {
  claim every name: Text {
    match (@by_volcano.get(name), other.by_volcano.get(name)) {
      (some(mine), some(theirs)) => result.by_volcano.get(name) == Best {
        fewest_gusts: min(mine.fewest_gusts, theirs.fewest_gusts),
        longest_finale: max(mine.longest_finale, theirs.longest_finale),
      }
      (mine, none) => result.by_volcano.get(name) == mine
      (none, theirs) => result.by_volcano.get(name) == theirs
    }
  }

  // No record is lost or made worse.
  claim result.is_as_good_as(self) and result.is_as_good_as(other)

  var both = self
  for name, record in other.by_volcano {
    edit best = both.by_volcano.get_or_insert(name, record)
    best.fewest_gusts = min(best.fewest_gusts, record.fewest_gusts)
    best.longest_finale = max(best.longest_finale, record.longest_finale)
  }

  both
}

fn read_progress(text: Str) -> Progress? { json.try_decode<Progress>(text) else salvage(text) }

// Reads each record by itself, so that a damaged one costs only its own volcano's medals.
fn salvage(text: Str) -> Progress? {
  tolerant = json.Options { allow_duplicates: true, keep_deeper_raw: true }
  save = json.parse_with(text, tolerant) catch _ { return none }
  var progress = Progress {}
  for member in try save.at("by_volcano").as_object() {
    best = json.try_decode<Best>(member.value.json()) else continue
    progress.by_volcano[member.name] = best
  }

  progress
}

pub fn best_at(index: Size) -> Score? {
  best = try @earned.by_volcano.get(levels[index].name)
  Score { gusts: best.fewest_gusts, finale: best.longest_finale }
}

pub fn first_uncleared() -> Size {
  levels.find_where(level => not @earned.by_volcano.has(level.name)) else 0
}

pub fn record(index: Size, score: Score) {
  var win = Progress {}
  win.by_volcano[levels[index].name] = Best {
    fewest_gusts: score.gusts,
    longest_finale: score.finale,
  }

  @held = @held.joined(win)
  save_held()
}

pub fn save_held() {
  if @held.by_volcano.is_empty() { return }
  @saved.read_again()
  if @has_unsaved {
    before = Storage.get(:local, progress_key)
    if not Storage.set(:local, progress_key, json.encode(@earned)) { return }
    if before is some(text) { set_aside_if_damaged(text) }
    @saved.read_again()
  }

  @held = Progress {}
}

// If there's room, this leaves a copy of text that couldn't be read in full, as a slot's save does.
fn set_aside_if_damaged(text: Str) {
  found = read_progress(text)
  if found is some(progress) and json.encode(progress) == text { return }
  suffix = if found is none { "unread" } else { "replaced" }
  _ = Storage.set(:local, "{progress_key}.{suffix}", text)
}
