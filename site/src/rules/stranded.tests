import random
import ./chart { read_plume }
import ./lightning { next_flash }

test "pockets in one layer are stranded, unless wrapping round would bring them together" {
  expect is_stranded(read_plume("+1 . . . . . . -1 ."))
  expect not is_stranded(read_plume("+1 . . . . . . . -1"))
}

test "weak pockets two layers apart are stranded, unless something is hot" {
  var far = read_plume("""
    +1  .  .  .  .  .  .  .  .
       .  .  .  .  .  .  .  .  .
    -1  .  .  .  .  .  .  .  .
    """)
  expect is_stranded(far)
  far.heat[12] = 1
  expect not is_stranded(far)
}

test "one pair that can meet is enough, and a clear plume has nothing to strand" {
  expect is_stranded(read_plume("+1 +1 # -1 . . -1 # ."))
  expect not is_stranded(read_plume("+1 +2 . -1 . . -1 # ."))
  expect not is_stranded(read_plume(". . # . . . . # ."))
}

// Whether a bolt fires in any of the positions that this layer and those below it can be blown to.
fn can_be_blown_together(plume: Plume, layer: Size) -> Bool {
  if layer == plume.layer_count() { return next_flash(plume) is not none }
  var now = copy plume
  for _ in 0..9 {
    if can_be_blown_together(now, layer + 1) { return true }
    now = now.blown(Gust { layer, wind: :left })
  }

  false
}

test "in thin ash, several pockets are called stranded just when no gusts can join any" (
  seed: u16,
) {
  var rng = random.new(seed), start = read_plume("+1 +1 -1 -1" + " .".repeat(23))
  rng.shuffle(edit start.charges)
  expect is_stranded(start) == not can_be_blown_together(start, 0)
}
