// The rules, as a player needs them.
import widgets/dialog { Dialog }
import widgets/shortcuts
import ./keys

pub view Help(on.close) {
  <Dialog class="help" aria-label="How to play" on.close={on.close()}>
    <h2 tabindex="-1" autofocus>"How to play"</h2>
    <p>
      "Cancel every pocket of charge. Drag a layer, or press one of its arrows, to blow it one cell "
      "sideways. What leaves one end comes in at the other."
    </p>
    <ul class="legend">
      <li><Cell kind="thin" label="1"/>"Thin ash"</li>
      <li><Cell kind="thick" label="3"/>"Thick ash"</li>
      <li><Cell kind="hot" label="0"/>"Hot channel"</li>
    </ul>
    <p>
      "A bolt takes the cheapest path, and pays for every cell on it, both ends included. Two opposite "
      "pockets supply "
      <strong>"their two sizes added together"</strong>
      ", and flash if that's enough."
    </p>
    <figure>
      <Cell kind="positive" label="+3"/>
      <Cell kind="thick" label=""/>
      <Cell kind="negative" label="−2"/>
      <figcaption>
        "This costs 1 + 3 + 1, and they supply 3 + 2. It flashes, and leaves +1."
      </figcaption>
    </figure>
    <p>
      "A bolt's path is hot at once, and stays so for "
      <strong>"two more gusts"</strong>
      ", while the ash "
      "blows through it. Use it to chain bolts together, and save the longest chain for last. "
      "Point at any pocket, or press M, to measure its reach."
    </p>
    <details>
      <summary>"Keys"</summary>
      <shortcuts.Sheet commands={keys.commands}/>
    </details>
    <footer><button class="primary" on.click={on.close()}>"Close"</button></footer>
  </Dialog>
}

view Cell(kind: Literal, label: Str) {
  <span class="cell {kind}">{label}</span>
}
