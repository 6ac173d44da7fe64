// With no dates to tell the games apart, the one that's put goes first.
fn Recent.put_first(edit self, number: u32) -> u32? {
  @put(number, Map.of(@numbers + [number], it => (it, 0)))
}

fn after_playing(count: u32) -> Recent {
  var recent = Recent()
  for number in 1..=count { _ = recent.put_first(number) }
  recent
}

test "an eleventh game pushes out the one that changed longest ago" {
  var recent = after_playing(9)
  expect recent.put_first(10) is none
  expect recent.put_first(1) is none
  expect recent.put_first(11) == 2
  expect recent.numbers == [11, 1, 10, 9, 8, 7, 6, 5, 4, 3]
}

test "a game that's over makes room" {
  var recent = after_playing(10)
  recent.forget(5)
  expect recent.put_first(11) is none
  expect recent.put_first(12) == 1
}

test "a saved list that's too long, or repeats a plume, isn't believed" {
  expect json.try_decode<Recent>(`{"numbers":[2,1]}`) == after_playing(2)
  expect json.try_decode<Recent>(`{"numbers":[1,2,1]}`) is none
  expect json.try_decode<Recent>(`{"numbers":[1,2,3,4,5,6,7,8,9,10,11]}`) is none
}

test "a game that's saved late takes its place by its date, and may itself be the oldest" {
  var recent = after_playing(10)
  var dates = Map.of(recent.numbers, it => (it, 10 * Int(it)))
  dates[1] = 200
  dates[11] = 35
  dates[12] = 25
  expect recent.put(11, dates) == 2
  expect recent.put(12, dates) == 12
  expect recent.numbers == [1, 10, 9, 8, 7, 6, 5, 4, 11, 3]
}
