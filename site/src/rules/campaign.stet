// The volcanoes, in the order that they're played. The first four teach the rules, and the rest
// were picked from the forge's work.
import ./chart { read_gusts, read_plume }
import ./forge { Puzzle }
import ./game { play }
import ./solver { Solution }

pub data Level { name: Text, advice: Text, solution: Text, chart: Text }

pub fn Level.puzzle(self) -> Puzzle {
  plume = read_plume(@chart)
  gusts = read_gusts(@solution)
  score = play(plume, gusts).score() else panic("a level's solution doesn't clear it")
  Puzzle { plume, solution: Solution { gusts, finale: score.finale } }
}

pub const levels: List<Level> = [
  Level {
    name: "Stromboli",
    advice: "Drag a layer of ash sideways to bring the charges closer. +3 and −3 can flash along 6 cells, counting their own.",
    solution: "1R",
    chart: """
      #   .   +3  .   #   #   .   .   #
        .   #   .   .   .   #   #   .   .
      .   #   #   #   .   .   .   -3  .
        .   .   #   #   #   .   .   #   #
      """,
  },
  Level {
    name: "Etna",
    advice: "A cell of thin ash costs a bolt 1, and a thick cloud costs 3. Blow the gap to where it's needed.",
    solution: "2L 2L",
    chart: """
      .   .   .   +2  .   .   .   .   .
        #   #   #   #   #   #   .   #   #
      .   .   .   .   -2  .   .   .   .
      """,
  },
  Level {
    name: "Sakurajima",
    advice: "A bolt leaves a hot channel that costs nothing to cross, so charge that's left over can fork from it.",
    solution: "1R 1R",
    chart: """
      +6  .   .   .   .   .   #   #   .
        #   #   #   #   .   #   #   #   #
      #   #   #   #   .   .   #   .   -2
        .   #   .   .   #   .   .   #   #
      .   #   -2  #   #   #   #   -2  .
      """,
  },
  Level {
    name: "Hekla",
    advice: "A channel stays put for two more gusts, and a layer wraps round. Give the small pockets a road.",
    solution: "1R 1R",
    chart: """
      +3  .   .   .   .   .   #   +1  .
        #   #   .   .   #   #   #   #   #
      .   #   #   .   #   #   #   .   .
        .   #   #   .   -3  #   .   #   .
      #   .   #   #   .   -1  #   #   .
      """,
  },
  Level {
    name: "Colima",
    advice: "Hold a layer part way through a drag to see which bolts would fire. Drag it back to think again.",
    solution: "4R 2R",
    chart: """
      #   #   #   -2  -2  .   .   #   #
        #   .   #   #   .   #   #   .   +1
      .   #   .   #   #   .   #   .   #
        +3  +2  #   #   #   #   #   .   -2
      """,
  },
  Level {
    name: "Taal",
    advice: "Point at a pocket, or press M, to see how near it is to flashing.",
    solution: "4R 3R",
    chart: """
      +3  +3  #   #   .   .   .   -3  .
        #   #   #   -2  #   .   .   .   .
      +2  .   .   #   .   #   .   #   .
        +2  #   #   -2  #   #   #   #   -3
      """,
  },
  Level {
    name: "Redoubt",
    advice: "One small flash now can lay the fuse for a storm.",
    solution: "3R 2R",
    chart: """
      -3  -2  .   .   +1  #   #   #   +2
        #   .   #   #   .   #   #   +3  +1
      #   #   -3  -1  #   .   +1  #   #
        #   #   #   .   #   .   #   .   #
      #   .   -2  .   #   #   #   #   +3
      """,
  },
  Level {
    name: "Merapi",
    advice: "A gust that sets off nothing can still be the one that matters.",
    solution: "2L 4L 2L",
    chart: """
      +3  #   #   #   #   #   #   #   -3
        #   .   .   #   .   #   .   -1  .
      .   .   #   .   +3  #   #   #   #
        #   -2  #   .   .   +3  #   #   -3
      """,
  },
  Level {
    name: "Ruapehu",
    advice: "The cheapest bolt always fires first, and the rest build on its channel.",
    solution: "1R 2L 4R",
    chart: """
      #   -2  .   .   #   .   #   +3  +3
        .   .   #   #   #   .   #   #   #
      .   #   #   #   .   -1  .   .   .
        #   .   +1  .   .   -2  #   .   .
      -3  #   #   #   #   #   .   .   +1
      """,
  },
  Level {
    name: "Calbuco",
    advice: "Weak pockets can't reach far by themselves. Don't spend the strong ones too soon.",
    solution: "3R 3R 4L",
    chart: """
      .   .   -2  #   #   #   +4  +1  #
        .   .   #   #   #   .   #   #   #
      #   #   #   #   .   .   #   +1  #
        -2  -1  #   #   #   +2  #   .   #
      .   -3  -4  .   #   #   .   +1  +3
      """,
  },
  Level {
    name: "Eyjafjallajökull",
    advice: "In a crowded sky, every channel passes somebody's door.",
    solution: "4R 6R 4R",
    chart: """
      -1  -2  #   +1  .   #   #   #   +3
        #   #   #   .   +1  #   #   #   +3
      -3  -2  #   #   .   #   .   .   .
        #   #   .   +1  #   #   .   .   +1
      -3  #   +1  .   #   .   #   #   #
        #   .   +2  .   .   .   -2  #   #
      """,
  },
  Level {
    name: "Vesuvius",
    advice: "Set the stage before you strike the match.",
    solution: "1R 2R 3L 3L",
    chart: """
      .   -3  #   .   .   #   +1  #   .
        #   #   -1  #   #   #   .   +2  .
      +1  #   #   .   .   #   .   +2  #
        #   #   #   -3  #   .   +1  .   .
      """,
  },
  Level {
    name: "Pinatubo",
    advice: "Count the dots on a hot cell. They say how many more gusts it will last.",
    solution: "2R 3L 4L 4L",
    chart: """
      .   +2  .   #   #   #   .   -3  .
        .   +3  .   #   #   .   -2  -1  #
      +1  +2  #   .   .   .   #   .   #
        #   .   .   .   #   #   -1  #   #
      .   #   +1  .   .   .   .   -1  -1
      """,
  },
  Level {
    name: "Krakatau",
    advice: "Pockets never leave their layer, so the top and the bottom need a bridge.",
    solution: "5L 2L 1R 5L",
    chart: """
      #   +1  #   #   #   #   #   -2  -2
        #   #   #   .   +3  #   #   .   #
      .   .   +3  #   #   #   +1  #   .
        +2  +2  .   #   #   .   #   .   #
      #   #   #   #   .   #   -1  .   -2
        -1  -1  .   .   .   #   .   -3  .
      """,
  },
  Level {
    name: "Tambora",
    advice: "A bolt that runs along an old channel heats it afresh.",
    solution: "1R 3L 6L 3L",
    chart: """
      +1  #   -1  #   +2  +3  +1  #   #
        #   -2  -2  #   .   #   +2  .   #
      #   -1  #   #   #   +1  .   .   .
        -3  -1  #   .   .   .   #   .   #
      -1  #   #   #   -1  #   .   #   +2
        #   .   +1  .   -1  #   #   #   .
      """,
  },
  Level {
    name: "Hunga Tonga",
    advice: "Eighteen pockets, and three gusts. Light up the whole sky.",
    solution: "2R 4L 4L",
    chart: """
      #   +2  #   .   -1  .   #   -1  #
        #   #   .   #   #   .   #   #   #
      #   #   -1  .   #   -1  #   +1  #
        -2  -2  -3  #   .   #   #   #   #
      .   #   .   #   #   +1  +1  .   +2
        .   -4  .   -1  #   +2  +1  +1  +5
      """,
  },
]
