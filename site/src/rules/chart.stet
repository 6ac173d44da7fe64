// Plumes and gusts written as text, for the levels and the tests.
//
// A chart has a line for each layer and a word for each cell. "." is thin ash, "#" is thick ash,
// and "+2" or "-1" is a pocket of charge, which always hangs in thin ash. A gust such as "2R" blows
// the second layer from the top to the right.
import ./plume { Ash, Charge, Gust, Heat, Plume, Wind }

// Charts come only from the source, so one that can't be read is a bug.
pub fn read_plume(chart: Str) -> Plume {
  words = chart.words().list()
  Plume {
    ash: words.map(word => if word == "#" { Ash.thick } else { Ash.thin }),
    charges: words.map(word => read_charge(word)),
    heat: List.filled(words.size, Heat(0)),
  }
}

fn read_charge(word: Str) -> Charge {
  if word is "." | "#" { 0 } else { word.to_int() else panic("a chart has an unknown cell") }
}

pub fn read_gusts(text: Str) -> List<Gust> {
  text.words().list().map(word => Gust {
    layer: Int(word[0]) - '1',
    wind: if word.ends_with("L") { Wind.left } else { Wind.right },
  })
}

expect read_gusts("1L 3R") == [Gust { layer: 0, wind: :left }, Gust { layer: 2, wind: :right }]
expect read_plume("+2 . # . . . . . -2").charges == [2, 0, 0, 0, 0, 0, 0, 0, -2]
expect read_plume("+2 . # . . . . . -2").resistances() == [1, 1, 3, 1, 1, 1, 1, 1, 1]
