// The player's record at each volcano, how two sets of records are joined, and how they're read
// from a save.
import json { Json }

// A volcano's record. Its two parts may come from different games.
pub data Best { fewest_gusts: Size, longest_finale: Size }
pub Best is Json

pub data Progress { by_volcano: Map<Text, Best> = Map() }
pub Progress is Json { is_saved = true }

spec fn Progress.is_as_good_as(self, other: Progress) -> Bool {
  every name, record in other.by_volcano {
    @by_volcano.get(name) is some(best)
      and best.fewest_gusts <= record.fewest_gusts
      and best.longest_finale >= record.longest_finale
  }
}

// Each volcano keeps the fewest gusts and the longest finale from either.
pub fn Progress.joined(self, other: Progress) -> Progress {
  claim every name: Text {
    match (@by_volcano.get(name), other.by_volcano.get(name)) {
      (some(mine), some(theirs)) => result.by_volcano.get(name) == Best {
        fewest_gusts: min(mine.fewest_gusts, theirs.fewest_gusts),
        longest_finale: max(mine.longest_finale, theirs.longest_finale),
      }
      (mine, none) => result.by_volcano.get(name) == mine
      (none, theirs) => result.by_volcano.get(name) == theirs
    }
  }

  // No record is lost or made worse.
  claim result.is_as_good_as(self) and result.is_as_good_as(other)

  var both = self
  for name, record in other.by_volcano {
    edit best = both.by_volcano.get_or_insert(name, record)
    best.fewest_gusts = min(best.fewest_gusts, record.fewest_gusts)
    best.longest_finale = max(best.longest_finale, record.longest_finale)
  }

  both
}

pub fn read_progress(text: Str) -> Progress? { json.try_decode<Progress>(text) else salvage(text) }

// Reads each record by itself, so that a damaged one costs only its own volcano's medals.
fn salvage(text: Str) -> Progress? {
  tolerant = json.Options { allow_duplicates: true, keep_deeper_raw: true }
  save = json.parse_with(text, tolerant) catch _ { return none }
  var progress = Progress {}
  for member in try save.at("by_volcano").as_object() {
    best = json.try_decode<Best>(member.value.json()) else continue
    progress.by_volcano[member.name] = best
  }

  progress
}
