// Makes new plumes. It picks the winning gusts first, and then changes an empty plume at random,
// keeping each change after which those gusts still clear it with as good a show. Every so often it
// searches for a quicker win, which later changes are rewarded for spoiling.
import random { Rng }
import ./chart { read_plume }
import ./game { play }
import ./grid { columns }
import ./lightning { is_calm, next_flash }
import ./plume { Ash, Charge, Gust, Heat, Plume, Wind }
import ./solver { Search, Solution, is_unbeaten }

const changes_per_round = 250
const rounds_per_draft = 10

pub data Recipe { layers: Size, gusts: Size, max_pockets: Size, min_finale: Size }

// A wild plume's address holds only its seed. So a change to this recipe, or to how the forge
// works, changes the plume behind every link that has been shared.
pub const wild_recipe = Recipe { layers: 5, gusts: 3, max_pockets: 11, min_finale: 5 }

pub data Puzzle { plume: Plume, solution: Solution }

// An empty sky, to show until a puzzle is ready.
pub fn Puzzle.blank(layers: Size) -> Puzzle {
  Puzzle {
    plume: read_plume(". ".repeat(layers * columns)),
    solution: Solution { gusts: [], finale: 0 },
  }
}

// No bolt is waiting to fire, the solution clears the plume, and no game beats it.
spec fn Puzzle.is_fair(self) -> Bool {
  is_calm(@plume)
    and @solution.clears(@plume)
    and is_unbeaten(@solution, @plume, @solution.gusts.size)
}

spec fn Puzzle.meets(self, recipe: Recipe) -> Bool {
  @solution.gusts.size == recipe.gusts and @solution.finale >= recipe.min_finale
}

data Draft {
  plume: Plume,
  script: List<Gust>,
  shortcuts: List<List<Gust>> = [],
  merit: Int? = none,
}

// A forge works a step at a time, so that a page can draw between the steps.
pub type Forge { recipe: Recipe, rng: Rng, draft: Draft, changes: Int = 0, search: Search? = none }
  claim is_calm(@draft.plume)
  claim if @search is some(search) {
    search.start == @draft.plume and search.limit == @recipe.gusts
  }

pub fn Forge.new(seed: Int, recipe: Recipe) -> Forge {
  claim result.recipe == recipe

  var rng = random.new(seed)
  draft = empty_draft(recipe, edit rng)
  Forge { recipe, rng, draft }
}

// Returns the puzzle once it's ready.
pub fn Forge.step(edit self) -> Puzzle? {
  claim @recipe == old @recipe
  claim if result is some(puzzle) { puzzle.is_fair() and puzzle.meets(@recipe) }

  if edit @search is some(search) {
    if search.step() { return none }
    best = search.best()
    @search = none
    return @review(best)
  }

  @try_change()
  @changes += 1
  if @changes % changes_per_round == 0 { @search = Search(@draft.plume, @recipe.gusts) }
  none
}

fn Forge.review(edit self, best: Solution?) -> Puzzle? {
  proved require @search is none

  if best is some(solution) {
    if solution.gusts.size < @recipe.gusts {
      @draft.shortcuts.push(solution.gusts)
      @draft.merit = @draft.merit_of(@draft.plume)
    } else if solution.finale >= @recipe.min_finale {
      return Puzzle { plume: @draft.plume, solution }
    }
  }

  if @changes % (changes_per_round * rounds_per_draft) == 0 {
    @draft = empty_draft(@recipe, edit @rng)
  }

  none
}

fn Forge.try_change(edit self) {
  proved require @search is none

  changed = change(@draft.plume, edit @rng) else return
  if changed.charges.count(charge => charge != 0) > @recipe.max_pockets { return }
  merit = @draft.merit_of(changed) else return
  if merit < (@draft.merit else merit) { return }
  @draft.plume = changed
  @draft.merit = merit
}

fn empty_draft(recipe: Recipe, edit rng: Rng) -> Draft {
  // Each layer has one wind, so that no gust just takes back another.
  winds = List.filled_by(recipe.layers, _ => if rng.chance(0.5) { Wind.left } else { Wind.right })
  script = List.filled_by(recipe.gusts, _ => {
    layer = rng.below(recipe.layers)
    Gust { layer, wind: winds[layer] }
  })

  count = recipe.layers * columns
  plume = Plume {
    ash: List.filled_by(count, _ => if rng.chance(0.5) { Ash.thick } else { Ash.thin }),
    charges: List.filled(count, Charge(0)),
    heat: List.filled(count, Heat(0)),
  }

  Draft { plume, script }
}

// Swaps two cells, or adds equal and opposite charge to them.
fn change(take plume: Plume, edit rng: Rng) -> Plume? {
  a = rng.below(plume.cell_count())
  b = rng.below(plume.cell_count())
  if a == b { return none }
  if rng.chance(0.5) {
    plume.ash.swap(a, b)
    plume.charges.swap(a, b)
  } else {
    if plume.ash[a] == :thick or plume.ash[b] == :thick { return none }
    amount = 1 + rng.below(3)
    plume.charges[a] = try Charge.of(plume.charges[a] + amount)
    plume.charges[b] = try Charge.of(plume.charges[b] - amount)
  }

  plume
}

// How good a show the script makes of a plume. It's none unless the plume starts calm, and is
// cleared by the script's last gust.
fn Draft.merit_of(self, plume: Plume) -> Int? {
  if next_flash(plume) is not none { return none }
  played = play(plume, @script)
  score = try played.score()
  if score.gusts < @script.size { return none }
  lively_turns = played.turns.count(turn => not turn.chain.is_empty())
  hot_cells = played.plume.heat.count(turns => turns > 0)
  open_shortcuts = @shortcuts.count(gusts => play(plume, gusts).plume.is_clear())
  6 * score.finale + 7 * min(lively_turns, 3) + hot_cells - 40 * open_shortcuts
}
