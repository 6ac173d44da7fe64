import ./chart { read_plume }

const two_layers = read_plume("""
  +1  .  #  .  .  .  .  .  .
    -2  #  .  .  .  .  .  # +1
  """)

test "a gust moves one layer by one cell, and wraps it round" {
  expect two_layers.blown(Gust { layer: 1, wind: :right }) == read_plume("""
    +1  .  #  .  .  .  .  .  .
      +1 -2  #  .  .  .  .  .  #
    """)
  expect two_layers.blown(Gust { layer: 0, wind: :left }) == read_plume("""
    .  #  .  .  .  .  .  . +1
     -2  #  .  .  .  .  .  # +1
    """)
}

test "thick ash that's blown into a hot channel has no resistance" {
  var plume = copy two_layers
  plume.heat[3] = 1
  expect plume.blown(Gust { layer: 0, wind: :right }).resistances()[2..5] == [1, 0, 1]
}
