// Finds the path of least resistance between two cells.
import ./grid { neighbors, touches }

part proofs/route

pub type Resistance = u8

pub spec fn is_path(cell_count: Int, path: [Size], from: Int, to: Int) -> Bool {
  path.size > 0
    and path[0] == from
    and path[path.size - 1] == to
    and (every i in 0..path.size { path[i] < cell_count })
    and (every i in 1..path.size { touches(path[i - 1], path[i]) })
}

// A path pays for every cell on it, including both ends.
pub spec fn cost_of(resistances: [Resistance], path: [Size]) -> Int {
  claim result >= 0

  first = path.first() else return 0
  Int(resistances.get(first) else 0) + cost_of(resistances, path[1..])
}

// Where the two paths first part, `path` goes to the cell that's earlier in reading order.
spec fn reads_first(path: [Size], other: [Size]) -> Bool {
  if path.is_empty() or other.is_empty() { return true }
  path[0] < other[0] or (path[0] == other[0] and reads_first(path[1..], other[1..]))
}

// The cheaper path wins, then the shorter, and then the one that reads first. That leaves no ties.
spec fn is_preferred(resistances: [Resistance], path: [Size], other: [Size]) -> Bool {
  cost = cost_of(resistances, path)
  other_cost = cost_of(resistances, other)
  if cost != other_cost { return cost < other_cost }
  if path.size != other.size { return path.size < other.size }
  reads_first(path, other)
}

pub spec fn is_best_path(resistances: [Resistance], path: [Size], from: Int, to: Int) -> Bool {
  is_path(resistances.size, path, from, to)
    and (every other: List<Size> {
      if is_path(resistances.size, other, from, to) { is_preferred(resistances, path, other) }
    })
}

pub proof fn one_path_is_best(
  resistances: [Resistance],
  path: List<Size>,
  other: List<Size>,
  from: Size,
  to: Size,
) {
  require is_best_path(resistances, path, from, to) and is_best_path(resistances, other, from, to)
  claim path == other

  one_path_reads_first(path, other)
}

// The best way that's known from a cell to the target. Its cost leaves out the cell itself.
data Lead { cost: Size, steps: Size, next: Size }

fn Lead.beats(self, other: Lead) -> Bool {
  if @cost != other.cost { return @cost < other.cost }
  if @steps != other.steps { return @steps < other.steps }
  @next < other.next
}

// Whether a lead is at least as good as going by way of `next`.
spec fn is_no_worse(lead: Lead, next: Size, onward: Lead, resistance: Resistance) -> Bool {
  if lead.cost != onward.cost + resistance { return lead.cost < onward.cost + resistance }
  if lead.steps != onward.steps + 1 { return lead.steps < onward.steps + 1 }
  lead.next <= next
}

// None of this cell's neighbors would gain by going through it.
spec fn is_settled(resistances: [Resistance], leads: [Lead], cell: Size) -> Bool {
  require cell < leads.size == resistances.size

  every other in 0..leads.size {
    if touches(other, cell) {
      is_no_worse(leads[other], cell, leads[cell], resistances[cell])
    }
  }
}

// This cell's lead points to a neighbor, and promises no more than that neighbor can give.
spec fn is_backed(resistances: [Resistance], leads: [Lead], cell: Size) -> Bool {
  require cell < leads.size == resistances.size

  lead = leads[cell]
  if lead.next >= leads.size or not touches(cell, lead.next) { return false }
  cost = leads[lead.next].cost + resistances[lead.next]
  cost < lead.cost or (cost == lead.cost and leads[lead.next].steps < lead.steps)
}

// The best paths to one target from everywhere, as far as they cost less than `horizon`.
pub type Survey {
  pub readonly resistances: List<Resistance>,
  pub readonly target: Size,
  pub readonly horizon: Size,
  leads: List<Lead>,
}
  claim @target < @leads.size == @resistances.size
  claim @leads[@target].cost == 0 and @leads[@target].steps == 0
  claim every cell in 0..@leads.size { is_settled(@resistances, @leads, cell) }
  claim every cell in 0..@leads.size {
    cell == @target or @leads[cell].cost >= @horizon or is_backed(@resistances, @leads, cell)
  }

// Each cell whose lead has improved offers it to its neighbors, until nothing improves.
pub fn Survey.new(resistances: [Resistance], target: Size, horizon: Size) -> Survey {
  require target < resistances.size and horizon <= Size.largest() - Resistance.max_value()
  claim result.resistances == resistances and result.target == target and result.horizon == horizon
  claim terminates
  claim never panics

  count = resistances.size
  var leads = List.filled(count, Lead { cost: horizon, steps: 0, next: target })
  var has_news = List.filled(count, false)
  leads[target].cost = 0
  has_news[target] = true
  while has_news.find(true) is some(cell) {
    // The Survey's claims hold throughout, except at cells that still have news to pass on.
    invariant leads[target].cost == 0 and leads[target].steps == 0
    invariant every at in 0..count { has_news[at] or is_settled(resistances, leads, at) }

    // A neighbor's lead only ever improves, so one that was backed stays so.
    invariant every at in 0..count {
      at == target or leads[at].cost >= horizon or is_backed(resistances, leads, at)
    }

    // This keeps an offer's numbers from overflowing.
    invariant has_no_loops(leads) and every lead in leads { lead.cost <= horizon }

    // Each pass improves a lead, or else uses up some news.
    decreases (totals(leads).0, totals(leads).1, totals(leads).2, has_news.count(news => news))

    spec before = leads
    proof one_more_is_nearer(
      leads,
      cell,
      leads[cell].cost + resistances[cell],
      leads[cell].steps + 1,
    )
    offer = Lead {
      cost: leads[cell].cost + resistances[cell],
      steps: leads[cell].steps + 1,
      next: cell,
    }

    spec news_before = has_news
    has_news[cell] = false
    spec other_news = has_news
    prove other_news.count(news => news) < news_before.count(news => news)
    spread(offer, edit leads, edit has_news)
    proof totals_fall(before, leads)
    proof spreading_makes_no_loop(before, leads, offer)
  }

  Survey { resistances, target, horizon, leads }
}

fn spread(offer: Lead, edit leads: List<Lead>, edit has_news: List<Bool>) {
  require offer.next < leads.size == has_news.size
  claim leads.size == old leads.size and has_news.size == leads.size
  claim every cell in 0..leads.size {
    if touches(cell, offer.next) and offer.beats((old leads)[cell]) {
      leads[cell] == offer and has_news[cell]
    } else {
      leads[cell] == (old leads)[cell] and has_news[cell] == (old has_news)[cell]
    }
  }

  for neighbor in neighbors(offer.next, leads.size) {
    if offer.beats(leads[neighbor]) {
      leads[neighbor] = offer
      has_news[neighbor] = true
    }
  }
}

// The least that a path from this cell can cost. It's exact if it's less than the horizon.
pub fn Survey.cost_from(self, cell: Size) -> Int {
  require cell < @resistances.size

  @leads[cell].cost + Int(@resistances[cell])
}

pub fn Survey.path_from(self, cell: Size) -> List<Size> {
  require cell < @resistances.size and @cost_from(cell) < @horizon
  claim is_best_path(@resistances, result, cell, @target)
  claim cost_of(@resistances, result) == @cost_from(cell)

  path = @follow_leads(cell)
  prove every other: List<Size> {
    if is_path(@leads.size, other, cell, @target) { is_preferred(@resistances, path, other) }
  } by {
    if is_path(@leads.size, other, cell, @target) {
      no_path_is_cheaper(self, other, cell)
      leads_win_ties(self, path, other, cell)
    }
  }

  path
}

spec fn Survey.is_followed_by(self, path: [Size]) -> Bool {
  every i in 1..path.size {
    path[i - 1] < @leads.size and path[i] == @leads[path[i - 1]].next
  }
}

fn Survey.follow_leads(self, cell: Size) -> List<Size> {
  require cell < @leads.size and @leads[cell].cost < @horizon
  claim is_path(@leads.size, result, cell, @target) and @is_followed_by(result)
  claim cost_of(@resistances, result) == @cost_from(cell)
  claim result.size == @leads[cell].steps + 1
  claim terminates
  decreases @leads[cell].steps

  if cell == @target { return [cell] }
  [cell] + @follow_leads(@leads[cell].next)
}

pub proof fn Survey.costs_are_least(self) {
  claim every from in 0..@resistances.size {
    every path: List<Size> {
      if is_path(@resistances.size, path, from, @target) {
        @cost_from(from) <= cost_of(@resistances, path)
      }
    }
  }

  prove every path: List<Size> {
    if path.first() is some(from) and is_path(@resistances.size, path, from, @target) {
      @cost_from(from) <= cost_of(@resistances, path)
    }
  } by {
    if path.first() is some(from) and is_path(@resistances.size, path, from, @target) {
      no_path_is_cheaper(self, path, from)
    }
  }
}

proof fn no_path_is_cheaper(survey: Survey, path: [Size], from: Size) {
  require is_path(survey.resistances.size, path, from, survey.target)
  claim survey.cost_from(from) <= cost_of(survey.resistances, path)
  claim if survey.cost_from(from) == cost_of(survey.resistances, path) {
    survey.leads[from].steps < path.size
  }

  if path.size > 1 { no_path_is_cheaper(survey, path[1..], path[1]) }
}

proof fn leads_win_ties(survey: Survey, path: [Size], other: [Size], from: Size) {
  require is_path(survey.leads.size, other, from, survey.target)
  require path.first() == from and survey.is_followed_by(path)
  claim if survey.cost_from(from) == cost_of(survey.resistances, other)
      and other.size == survey.leads[from].steps + 1 {
    reads_first(path, other)
  }

  if path.size > 1 and other.size > 1 {
    no_path_is_cheaper(survey, other[1..], other[1])
    if path[1] == other[1] { leads_win_ties(survey, path[1..], other[1..], other[1]) }
  }
}
