// Why a plume allows only one chain of lightning, and stays calm once that has ended.
part of lightning

proof fn one_flash_is_lawful(flash: Flash, other: Flash) {
  require flash.before == other.before
  claim flash == other

  (plume, bolt, rival) = (flash.before, flash.bolt, other.bolt)

  // Each goes no later than the other, so they join the same two pockets.
  prove bolt.to == rival.to and bolt.from == rival.from
  route.one_path_is_best(plume.resistances(), bolt.path, rival.path, bolt.from, bolt.to)
}

proof fn chains_agree(turn: Turn, other: Turn, count: Size) {
  require turn.blown == other.blown and count <= turn.chain.size and count <= other.chain.size
  claim every i in 0..count { turn.chain[i] == other.chain[i] }

  if count == 0 { return }
  chains_agree(turn, other, count - 1)
  one_flash_is_lawful(turn.chain[count - 1], other.chain[count - 1])
}

proof fn flashing_is_not_calm(flash: Flash) { claim not is_calm(flash.before) }

proof fn cooling_keeps_calm(hot: Plume, cooled: Plume) {
  require is_calm(hot) and cooled == hot.cooled()
  claim is_calm(cooled)

  prove every path: List<Size> {
    cost_of(hot.resistances(), path) <= cost_of(cooled.resistances(), path)
  }
}
