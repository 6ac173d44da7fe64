// Lightning in the Ash: a puzzle about steering lightning through a volcano's plume.
import ./controls { Arrows, Toolbar }
import ./session
import ./sky { Sky }

view Page() {
  <main class="dark">
    <Sky/>
    <header>
      <hgroup><h1>"Lightning in the Ash"</h1></hgroup>
      <Figures/>
    </header>
    <Arrows/>
    <footer><Toolbar/></footer>
  </main>
}

view Figures() {
  <dl class="figures">
    <div>
      <dt>"Gusts"</dt><dd>"{session.game.turns.size} "<small>"par {session.par.gusts}"</small></dd>
    </div>
    <div><dt>"Charge"</dt><dd>"±{session.shown.charge_left()}"</dd></div>
  </dl>
}
