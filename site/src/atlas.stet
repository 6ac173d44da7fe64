// The list of volcanoes, with the medals won at each.
import widgets/dialog { Dialog }
import ./medals { Medals }
import ./place { Place, random_wild }
import ./progress
import ./rules/campaign { levels }
import ./visit

const pars = levels.map(level => level.puzzle().solution.score())

pub view Atlas(on.close) {
  fn choose(chosen: Place) {
    visit.go_to(chosen)
    on.close()
  }

  <Dialog class="atlas" aria-label="Choose a volcano" on.close={on.close()}>
    <h2>"Choose a volcano"</h2>
    <div class="volcanoes">
      for index in 0..levels.size {
        volcano = Place.volcano(index)
        <button
          class="plain volcano"
          aria-current={visit.place == volcano}
          autofocus={visit.place == volcano}
          on.click={choose(volcano)}
        >
          <strong>{volcano.title()}</strong>
          <Medals score={progress.best_at(index)} par={pars[index]} is_brief={true}/>
        </button>
      }
    </div>
    <footer>
      <button on.click={on.close()}>"Close"</button>
      <button class="primary" on.click={choose(random_wild())}>"Wild plume"</button>
    </footer>
  </Dialog>
}
