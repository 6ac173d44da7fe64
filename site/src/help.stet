// The rules, as a player needs them.
import browser
import widgets/dialog { Dialog }
import widgets/shortcuts
import ./keys
import ./picture/clouds { thick_cloud }

pub view Help(on.close) {
  <Dialog class="help" aria-label="How to play" on.close={on.close()}>
    <h2 tabindex="-1" autofocus>"How to play"</h2>
    <p>
      "Cancel every pocket of charge. Drag a layer, or press one of its arrows, to blow it one cell "
      "sideways. Hold a drag, and it can go up to four cells, at a gust each. What leaves one end "
      "comes in at the other."
    </p>
    <ul class="legend">
      <li><Cell kind="thin" label="1"/>"Thin ash"</li>
      <li><Cloud label="3"/>"Thick ash"</li>
      <li><Cell kind="hot" label="0"/>"Hot channel"</li>
    </ul>
    <p>
      "A bolt takes the cheapest path, and pays for every cell on it, both ends included. Two opposite "
      "pockets supply "
      <strong>"their two sizes added together"</strong>
      ", and flash if that's enough. If several could, "
      <strong>"the cheapest bolt fires first"</strong>
      "."
    </p>
    <figure>
      <Cell kind="positive" label="+3"/>
      <Cloud label=""/>
      <Cell kind="negative" label="−2"/>
      <figcaption>
        "This costs 1 + 3 + 1, and they supply 3 + 2. It flashes, and leaves +1."
      </figcaption>
    </figure>
    <p>
      "A bolt's path is hot at once, and stays so for "
      <strong>"two more gusts"</strong>
      ", while the ash "
      "blows through it. Use it to chain bolts together, and save the longest chain for last. "
      "Point at any pocket, or press M, to measure its reach."
    </p>
    <p>
      <strong>"Replay"</strong>
      ", or V, steps through your game a bolt at a time, with what each cell of the path cost. At the "
      "rest after each gust, it says whether par is still in reach, and you can play from there "
      "instead. Share gives you a link that shows a friend the same replay."
    </p>
    <details>
      <summary>"Keys"</summary>
      <shortcuts.Sheet commands={keys.commands}/>
      <h3>"In a replay"</h3>
      <shortcuts.Sheet commands={keys.replay_commands}/>
    </details>
    <footer><button class="primary" on.click={on.close()}>"Close"</button></footer>
  </Dialog>
}

view Cell(kind: Literal, label: Str) {
  <span class="cell {kind}">{label}</span>
}

// Thick ash, painted just as it is on the board.
view Cloud(label: Str) {
  <span class="cloud">
    <Cell kind="thin" label=""/>
    <canvas aria-hidden="true" width="140" height="140" on.mount={paint_cloud(element)}></canvas>
    <b>{label}</b>
  </span>
}

fn paint_cloud(canvas: HTMLCanvasElement) {
  pen = canvas.get_context("2d") else return
  pen.draw_image(thick_cloud(0, F64(canvas.width)), 0, 0)
}
