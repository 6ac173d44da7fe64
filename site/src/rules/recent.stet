// Which wild plumes keep their games.
import json { Json }

const most_kept = 10

// The plumes' numbers, beginning with the one whose game changed last.
pub type Recent { pub readonly numbers: List<u32> = [] }
  claim @numbers.size <= 10
  // allow(slow-guard): there are at most ten.
  claim every later in 0..@numbers.size {
    every earlier in 0..later { @numbers[earlier] != @numbers[later] }
  }

pub Recent is Json { is_saved = true }

pub fn Recent.new() -> Recent { Recent {} }

pub fn Recent.forget(edit self, number: u32) {
  claim @numbers == old @numbers.filter(other => other != number)

  @numbers.retain(other => other != number)
}

// Of two with one date, the one that was ahead stays ahead.
fn latest_first(numbers: [u32], dates: Map<u32, Int>) -> List<u32> {
  require numbers.all(number => dates.has(number))
  claim is_permutation(result, numbers)
  claim every i in 1..result.size { dates[result[i - 1]] >= dates[result[i]] }

  numbers.sorted_by(number => -dates[number])
}

// Lists this plume, and puts them all in order of when their games changed. Returns the plume that
// has to give up its game to make room, if any does.
pub fn Recent.put(edit self, number: u32, dates: Map<u32, Int>) -> u32? {
  require dates.has(number) and @numbers.all(listed => dates.has(listed))
  spec all = [number] + old @numbers.filter(other => other != number)
  spec ranked = latest_first(all, dates)
  claim @numbers == ranked[..min(ranked.size, 10)] and result == ranked.get(10)

  // A game is given up only when there are ten others, and none of them is older.
  claim every game in all { @numbers.has(game) or result == game }
  claim if result is some(oldest) {
    @numbers.size == 10
      and not @numbers.has(oldest)
      and every kept in @numbers { dates[kept] >= dates[oldest] }
  }

  @forget(number)
  var numbers = latest_first([number] + @numbers, dates)
  oldest = if numbers.size > most_kept { numbers.pop() } else { none }
  @numbers = numbers
  oldest
}
