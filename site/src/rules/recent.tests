// Plume 1 changed at 10, plume 2 at 20, and so on.
fn dates_up_to(last: u32) -> Map<u32, Int> {
  Map.of(List.filled_by(last, i => u32(i + 1)), number => (number, 10 * Int(number)))
}

fn after_playing(count: u32) -> Recent {
  var recent = Recent()
  for number in 1..=count { _ = recent.put(number, dates_up_to(count)) }
  recent
}

test "an eleventh game pushes out the one that changed longest ago" {
  var recent = after_playing(9), dates = dates_up_to(11)
  expect recent.put(10, dates) is none
  dates[1] = 105
  expect recent.put(1, dates) is none
  expect recent.put(11, dates) == 2
  expect recent.numbers == [11, 1, 10, 9, 8, 7, 6, 5, 4, 3]
}

test "a game that's over makes room" {
  var recent = after_playing(10)
  recent.forget(5)
  expect recent.put(11, dates_up_to(12)) is none
  expect recent.put(12, dates_up_to(12)) == 1
}

test "of games with one date, the one that's put goes first, and the others keep their order" {
  var recent = after_playing(10)
  undated = Map.of(recent.numbers + [11], number => (number, 0))
  expect recent.put(1, undated) is none
  expect recent.put(11, undated) == 2
  expect recent.numbers == [11, 1, 10, 9, 8, 7, 6, 5, 4, 3]
}

test "a saved list that's too long, or repeats a plume, isn't believed" {
  expect json.try_decode<Recent>(`{"numbers":[2,1]}`) == after_playing(2)
  expect json.try_decode<Recent>(`{"numbers":[1,2,1]}`) is none
  expect json.try_decode<Recent>(`{"numbers":[1,2,3,4,5,6,7,8,9,10,11]}`) is none
}

test "a game that's saved late takes its place by its date, and may itself be the oldest" {
  var recent = after_playing(10)
  var dates = dates_up_to(10)
  dates[1] = 200
  dates[11] = 35
  dates[12] = 25
  expect recent.put(11, dates) == 2
  expect recent.put(12, dates) == 12
  expect recent.numbers == [1, 10, 9, 8, 7, 6, 5, 4, 11, 3]
}
