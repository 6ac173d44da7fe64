import ./lightning { next_flash }
import ./solver { solve }

test "every level starts calm, with its charges in balance" {
  start = each(levels).puzzle().plume
  expect next_flash(start) is none
  expect start.charges.sum() == 0
}

test "no level can be cleared in fewer gusts than par, or at par with a longer finale" {
  set_time_limit(120s)
  puzzle = each(levels).puzzle()
  par = puzzle.solution.score()
  expect solve(puzzle.plume, par.gusts).map(best => best.score()) == par
}

// Medals and games are saved under a volcano's name. Renaming one would lose them, and two
// volcanoes with one name would share them.
test "every volcano keeps its name, and has it to itself" {
  names = levels.map(level => level.name)
  expect Set.of(names).size == names.size
  released = """
    Stromboli, Etna, Sakurajima, Hekla, Colima, Taal, Redoubt, Merapi, Ruapehu, Calbuco,
    Eyjafjallajökull, Vesuvius, Pinatubo, Krakatau, Tambora, Hunga Tonga
    """
  for name in released.split(',') { expect names.has(name.trim()) }
}
