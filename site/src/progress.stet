// The player's best scores, which are saved in the browser.
import json { Json }
import storage
import ./rules/campaign { levels }
import ./rules/game { Score }

// The two records for a volcano may come from different games.
data Best { fewest_gusts: Size, longest_finale: Size }
Best is Json

data Progress { by_volcano: Map<Text, Best> = Map() }
Progress is Json { is_saved = true }

live saved = storage.slot("progress", Progress {}, from_text: read_progress, shows_notice: false)
pub live has_unsaved = @saved.has_failed

fn read_progress(text: Str) -> Progress? { json.try_decode<Progress>(text) else salvage(text) }

// Reads each record by itself, so that a damaged one costs only its own volcano's medals.
fn salvage(text: Str) -> Progress? {
  tolerant = json.Options { allow_duplicates: true, keep_deeper_raw: true }
  save = json.parse_with(text, tolerant) catch _ { return none }
  var progress = Progress {}
  for member in try save.at("by_volcano").as_object() {
    best = json.try_decode<Best>(member.value.json()) else continue
    progress.by_volcano[member.name] = best
  }

  progress
}

pub fn best_at(index: Size) -> Score? {
  best = try @saved.value.by_volcano.get(levels[index].name)
  Score { gusts: best.fewest_gusts, finale: best.longest_finale }
}

pub fn first_uncleared() -> Size {
  levels.find_where(level => not @saved.value.by_volcano.has(level.name)) else 0
}

pub fn record(index: Size, score: Score) {
  first = Best { fewest_gusts: score.gusts, longest_finale: score.finale }
  @saved.change(it => {
    edit best = it.by_volcano.get_or_insert(levels[index].name, first)
    best.fewest_gusts = min(best.fewest_gusts, score.gusts)
    best.longest_finale = max(best.longest_finale, score.finale)
  })
}
