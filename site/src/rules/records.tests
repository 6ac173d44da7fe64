import json { Sample }
import ./campaign { levels }

// Reads a save that has these good records, with a member put in at some position among them.
fn read_with(member: Str, position: Size, good: Map<Text, Best>) -> Progress? {
  var members = good.map((name, best) => "{json.quote(name)}:{json.encode(best)}")
  members.insert(position % (members.size + 1), member)
  read_progress(`{"by_volcano":{` + members.join(",") + `}}`)
}

test "whatever one volcano's record holds, the others are read just as they were saved" (
  others: List<(u8, Best)>,
  position: Size,
  damage: Sample,
) {
  good = Map.of(others, ((index, best)) => (levels[1 + index % 15].name, best))
  value = damage.tree().json()
  record = each(
    value,
    `{"fewest_gusts":` + value + `,"longest_finale":3}`,
    `{"fewest_gusts":2,"longest_finale":` + value + `}`,
  )
  var found = read_with(`"Stromboli":` + record, position, good)?.by_volcano else Map()
  expect found.swap_remove("Stromboli") == json.try_decode<Best>(record)
  expect found == good
}

test "a record that a strict reader would choke on costs no other, even under the same name" {
  good =
    Map.of(["Etna", "Hekla"], name => (Text(name), Best { fewest_gusts: 2, longest_finale: 1 }))
  record = each(
    `{"fewest_gusts":-1,"longest_finale":1}`,
    `{"fewest_gusts":1e999,"longest_finale":1}`,
    `{"fewest_gusts":1,"fewest_gusts":2}`,
    `"\ud800"`,
    "[".repeat(20_000) + "]".repeat(20_000),
  )
  name = each(`"Taal"`, `"Etna"`, `"\ud800"`)
  expect read_with("{name}:{record}", each(0..3), good)?.by_volcano == good
}
