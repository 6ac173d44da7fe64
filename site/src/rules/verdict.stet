// Whether par, and the finale too, can still be reached from a rest.
import ./game { Game, Score, play }
import ./plume { Gust, Plume }
import ./solver { Search, Solution }

pub table Verdict | words: Str {
  clear           | "The plume is clear."
  par_and_finale  | "Par and the finale are in reach."
  par_alone       | "Par is in reach, but not with the finale."
  out_of_reach    | "Par is out of reach."
}

// A plume at rest, with the gusts that it has taken so far and its puzzle's par.
pub data Standing { plume: Plume, gusts: Size, par: Score }

// Going on by this game clears the plume within par, and ends with at least this many bolts.
spec fn Standing.is_met_by(self, onward: Game, finale: Size) -> Bool {
  onward.start == @plume
    and onward.score() is some(score)
    and @gusts + score.gusts <= @par.gusts
    and score.finale >= finale
}

spec fn Standing.can_reach(self, finale: Size) -> Bool {
  any onward: Game { @is_met_by(onward, finale) }
}

spec fn Verdict.is_true_of(self, standing: Standing) -> Bool {
  match self {
    :clear => standing.plume.is_clear()
    :par_and_finale => standing.can_reach(standing.par.finale)
    :par_alone => standing.can_reach(0) and not standing.can_reach(standing.par.finale)
    :out_of_reach => not standing.plume.is_clear() and not standing.can_reach(0)
  }
}

// The finale that these gusts end with, if they clear the plume within par.
fn Standing.finale_by(self, gusts: [Gust]) -> Size? {
  claim if result is some(finale) { @can_reach(finale) }
  claim every solution: Solution {
    if solution.gusts == gusts and solution.clears(@plume) and result is some(finale) {
      finale == solution.finale
    }
  }

  onward = play(@plume, gusts)
  score = try onward.score()
  if score.gusts > @par.gusts - @gusts { return none }

  // This game is the way of going on that shows it.
  prove @is_met_by(onward, score.finale)
  score.finale
}

// A judge works a step at a time, so that a page can draw between the steps.
pub type Judge { pub readonly standing: Standing, known: Verdict?, search: Search }
  claim if @known is some(verdict) { verdict.is_true_of(@standing) }
  claim @known is not none or not @standing.plume.is_clear()
  claim @search.start == @standing.plume
  claim @search.limit == max(@standing.par.gusts - @standing.gusts, 0)

// A search can take seconds, so the judge first tries a guess at how to go on, which may be wrong.
pub fn Judge.new(standing: Standing, guess: [Gust]) -> Judge {
  claim result.standing == standing

  known: Verdict? = if standing.plume.is_clear() {
    :clear
  } else if standing.finale_by(guess) is some(finale) and finale >= standing.par.finale {
    :par_and_finale
  } else {
    none
  }

  gusts_left = max(standing.par.gusts - standing.gusts, 0)
  Judge { standing, known, search: Search(standing.plume, gusts_left) }
}

// Returns the verdict once it's known.
pub fn Judge.step(edit self) -> Verdict? {
  claim @standing == old @standing
  claim if result is some(verdict) { verdict.is_true_of(@standing) }

  if @known is not none { return @known }
  if @search.step() { return none }
  best = @search.best() else return :out_of_reach
  finale = @standing.finale_by(best.gusts) else panic("a solution doesn't clear its plume")
  if finale >= @standing.par.finale { return :par_and_finale }

  // The search stops at the fewest gusts, so it has seen every finale only if those are all that
  // par allows. They always are, since no game beats par.
  if best.gusts.size < @search.limit { panic("a game beat par") }
  :par_alone
}
