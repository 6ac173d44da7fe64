// Which wild plumes keep their games.
import json { Json }

const most_kept = 10

// The plumes' numbers, beginning with the one whose game changed last.
pub type Recent { numbers: List<u32> = [] }
  claim @numbers.size <= 10
  // allow(slow-guard): there are at most ten.
  claim every later in 0..@numbers.size {
    every earlier in 0..later { @numbers[earlier] != @numbers[later] }
  }

pub Recent is Json { is_saved = true }

pub fn Recent.new() -> Recent { Recent {} }

pub fn Recent.forget(edit self, number: u32) {
  claim @numbers == old @numbers.filter(other => other != number)

  @numbers.retain(other => other != number)
}

// Returns the plume that has to give up its game to make room, if any does.
pub fn Recent.put_first(edit self, number: u32) -> u32? {
  spec others = old @numbers.filter(other => other != number)
  claim @numbers == [number] + others[..min(others.size, 9)] and result == others.get(9)

  // A game is given up only when there are ten newer ones.
  claim if result is some(oldest) { @numbers.size == 10 and not @numbers.has(oldest) }

  @forget(number)
  oldest = if @numbers.size == most_kept { @numbers.pop() } else { none }
  @numbers.insert(0, number)
  oldest
}
