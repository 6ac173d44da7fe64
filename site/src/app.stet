// Lightning in the Ash: a puzzle about steering lightning through a volcano's plume.
import browser
import ./caption { Caption }
import ./controls { Arrows, Toolbar }
import ./keys
import ./medals { Result }
import ./pacing { BrowserStopwatch, Stopwatch }
import ./picture/layout { least_width, panel_width }
import ./playback
import ./pointer
import ./progress
import ./saving
import ./session
import ./shown
import ./sky { Sky }
import ./viewport
import ./visit

with Stopwatch = BrowserStopwatch {}

// Only the player's own gust can earn a medal, so no replay or link can.
claim never uses progress.add_win except [session.blow]

// A drag costs nothing until it's let go. The only other gusts are those of the keys and arrows.
claim never uses session.blow except [pointer.release, keys.press, controls.Arrows]

view Page() {
  <main
    class="dark"
    class.with-panel={viewport.layout.has_panel}
    style.--panel-width="{panel_width}px"
    style.min-width="{least_width}px"
    on.keydown={keys.press(event)}
    on.mount={viewport.follow_width(element)}
  >
    <Sky/>
    <header>
      <hgroup><h1>"Lightning in the Ash"</h1><p class="place">{visit.place.title()}</p></hgroup>
      if not visit.is_forging { <Figures/> }
    </header>
    <Arrows/>
    <footer>
      if saving.has_unsaved {
        <p class="notice" role="alert">"Your changes couldn't be saved on this device."</p>
      }
      if visit.has_refused_link {
        <p class="notice" role="alert">"That replay can't be played."</p>
      }
      if shown.final_score is some(score) {
        <Result score={score}/>
      } else {
        <Caption/>
      }
      <Toolbar/>
    </footer>
  </main>
}

view Figures() {
  <dl class="figures">
    <div>
      <dt>"Gusts"</dt><dd>"{shown.gusts} "<small>"par {session.par.gusts}"</small></dd>
    </div>
    <div><dt>"Charge"</dt><dd>"±{shown.plume.charge_left()}"</dd></div>
    <div class.surging={shown.chain > 0 and not playback.is_settled}>
      <dt>"Chain"</dt><dd>"{shown.chain} "<small>"goal {session.par.finale}"</small></dd>
    </div>
  </dl>
}
