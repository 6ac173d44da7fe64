// Why a plume allows only one chain of lightning, and stays calm once that has ended.
part of lightning

proof fn one_flash_is_lawful(flash: Flash, other: Flash) {
  require flash.before == other.before
  claim flash == other

  (plume, bolt, rival) = (flash.before, flash.bolt, other.bolt)
  prove has_no_rival_at(plume, bolt, rival.to) and has_no_rival_at(plume, rival, bolt.to)
  prove bolt.to == rival.to and bolt.from == rival.from
  route.one_path_is_best(plume.resistances(), bolt.path, rival.path, bolt.from, bolt.to)
  prove flash.after.charges == other.after.charges
  prove flash.after.heat == other.after.heat
}

proof fn chains_agree(turn: Turn, other: Turn, count: Size) {
  require turn.blown == other.blown and count <= turn.chain.size and count <= other.chain.size
  claim every i in 0..count { turn.chain[i] == other.chain[i] }

  if count == 0 { return }
  chains_agree(turn, other, count - 1)
  one_flash_is_lawful(turn.chain[count - 1], other.chain[count - 1])
}

proof fn flashing_is_not_calm(flash: Flash) {
  claim not is_calm(flash.before)

  prove not is_out_of_reach(flash.before, flash.bolt.to)
}

proof fn resistance_adds_cost(lower: [Resistance], higher: [Resistance], path: [Size]) {
  require lower.size == higher.size and every cell in 0..lower.size { lower[cell] <= higher[cell] }
  claim cost_of(lower, path) <= cost_of(higher, path)

  if path.size > 0 { resistance_adds_cost(lower, higher, path[1..]) }
}

proof fn cooling_keeps_calm(hot: Plume, cooled: Plume) {
  require is_calm(hot) and cooled == hot.cooled()
  claim is_calm(cooled)

  prove every path: List<Size> {
    cost_of(hot.resistances(), path) <= cost_of(cooled.resistances(), path)
  } by {
    resistance_adds_cost(hot.resistances(), cooled.resistances(), path)
  }
}
