// Why no two paths tie, why a survey always ends, and why none of its numbers can overflow.
part of route

proof fn one_path_reads_first(path: [Size], other: [Size]) {
  require path.size == other.size and reads_first(path, other) and reads_first(other, path)
  claim path == other

  if path.size > 0 { one_path_reads_first(path[1..], other[1..]) }
}

// This goes down whenever a lead improves, which therefore can't go on forever.
spec fn totals(leads: [Lead]) -> (Int, Int, Int) {
  claim result.0 >= 0 and result.1 >= 0 and result.2 >= 0

  (leads.sum(lead => lead.cost), leads.sum(lead => lead.steps), leads.sum(lead => lead.next))
}

spec fn only_improves(before: [Lead], after: [Lead]) -> Bool {
  after.size == before.size
    and (every i in 0..before.size { after[i] == before[i] or after[i].beats(before[i]) })
}

proof fn totals_fall(before: [Lead], after: [Lead]) {
  require only_improves(before, after)
  claim after == before or totals(after) < totals(before)

  if before.size > 0 { totals_fall(before[1..], after[1..]) }
}

spec fn is_nearer(lead: Lead, cost: Int, steps: Int) -> Bool {
  (lead.cost, lead.steps) < (cost, steps)
}

// Each step of a lead passes a cell that's nearer the target, so it has fewer steps than there are
// cells.
spec fn count_nearer(leads: [Lead], cost: Int, steps: Int) -> Int {
  leads.count(lead => is_nearer(lead, cost, steps))
}

spec fn has_no_loops(leads: [Lead]) -> Bool {
  every i in 0..leads.size {
    leads[i].steps <= count_nearer(leads, leads[i].cost, leads[i].steps)
  }
}

proof fn one_more_is_nearer(leads: [Lead], cell: Size, cost: Int, steps: Int) {
  require cell < leads.size and is_nearer(leads[cell], cost, steps)
  claim count_nearer(leads, leads[cell].cost, leads[cell].steps) < count_nearer(leads, cost, steps)

  if cell > 0 { one_more_is_nearer(leads[1..], cell - 1, cost, steps) }
}

proof fn spreading_makes_no_loop(before: [Lead], after: [Lead], offer: Lead) {
  require only_improves(before, after) and has_no_loops(before)
  require every i in 0..after.size { after[i] == before[i] or after[i] == offer }
  require offer.steps <= count_nearer(before, offer.cost, offer.steps)
  claim has_no_loops(after)

  prove every i in 0..after.size {
    after[i].steps <= count_nearer(after, after[i].cost, after[i].steps)
  }
}
