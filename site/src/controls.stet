// The buttons that play the game.
import icons { Icon }
import ./atlas { Atlas }
import ./help { Help }
import ./hints
import ./keys
import ./rules/drag { Haul }
import ./rules/game { Game }
import ./rules/plume { Gust, Wind }
import ./rules/replay { Move }
import ./session
import ./share { Share }
import ./sound
import ./viewport
import ./visit
import ./watching

// A button at each end of each layer.
pub view Arrows() {
  for layer in 0..viewport.layout.layers {
    for wind in Wind.all { <Arrow gust={Gust { layer, wind }}/> }
  }
}

view Arrow(gust: Gust) {
  center = viewport.layout.arrow_for(gust)

  <button
    class="plain arrow"
    class.chosen={keys.chosen_layer == gust.layer}
    class.hinted={hints.hint is some(:found(suggested, _)) and suggested == gust}
    aria-label="Blow layer {gust.layer + 1} {gust.wind.name}"
    style.left="{center.x}px"
    style.top="{center.y}px"
    style.font-size="{viewport.layout.pitch}px"
    disabled={not session.can_blow}
    on.click={session.blow(Haul { gust })}
  >
    <Icon name={if gust.wind == :left { icons.chevron_left } else { icons.chevron_right }}/>
  </button>
}

view PlayButtons() {
  <button class="ghost" disabled={not session.can_undo} on.click={session.undo()}>
    <Icon name={icons.undo_2}/>"Undo"
  </button>
  <button class="ghost" disabled={session.game.turns.is_empty()} on.click={session.start_over()}>
    <Icon name={icons.rotate_ccw}/>"Restart"
  </button>
  <button class="ghost" disabled={not session.can_blow} on.click={hints.ask()}>
    <Icon name={icons.lightbulb}/>"Hint"
  </button>
}

view WatchButtons(game: Game) {
  var shows_link = false

  if not watching.is_sent {
    <button
      class="ghost"
      disabled={watching.gusts_to_play_from is none}
      on.click={session.play_from_here()}
    >
      <Icon name={icons.play}/>"Play from here"
    </button>
  }
  <button class="ghost" on.click={@shows_link = true}><Icon name={icons.share_2}/>"Share"</button>
  if @shows_link { <Share game={game} on.close={@shows_link = false}/> }
}

// One button both opens and closes a replay, so that it keeps the focus.
view ReplayButton() {
  <button
    class="ghost"
    class.done={watching.is_open}
    disabled={not watching.is_open and session.game.turns.is_empty()}
    on.click={if watching.is_open { visit.close_replay() } else { watching.open_own() }}
  >
    if watching.is_open {
      <Icon name={icons.check}/>"Done"
    } else {
      <Icon name={icons.film}/>"Replay"
    }
  </button>
}

view Stepper() {
  <div class="stepper">
    <StepButton move={:previous_rest} label="Previous rest">
      <Icon name={icons.skip_back}/>
    </StepButton>
    <StepButton move={:previous_step} label="Previous step">
      <Icon name={icons.chevron_left}/>
    </StepButton>
    <StepButton move={:next_step} label="Next step"><Icon name={icons.chevron_right}/></StepButton>
    <StepButton move={:next_rest} label="Next rest"><Icon name={icons.skip_forward}/></StepButton>
  </div>
}

view StepButton(move: Move, label: Str, children: view()) {
  <button
    aria-label={label}
    title={label}
    disabled={not watching.can_move(move)}
    on.click={watching.move(move)}
  >
    children()
  </button>
}

pub view Toolbar() {
  var shows_atlas = false
  var shows_help = false

  if watching.is_open { <Stepper/> }
  <div class="toolbar">
    if watching.replay is some(replay) {
      <WatchButtons game={replay.game}/>
    } else {
      <PlayButtons/>
    }
    <ReplayButton/>
    <button class="ghost" on.click={@shows_atlas = true}>
      <Icon name={icons.mountain}/>"Volcanoes"
    </button>
    <button class="ghost" on.click={@shows_help = true}>
      <Icon name={icons.book_open}/>"Rules"
    </button>
    <button class="ghost" on.click={sound.toggle()}>
      if sound.is_muted {
        <Icon name={icons.volume_x}/>"Unmute"
      } else {
        <Icon name={icons.volume_2}/>"Mute"
      }
    </button>
  </div>
  if @shows_help { <Help on.close={@shows_help = false}/> }
  if @shows_atlas { <Atlas on.close={@shows_atlas = false}/> }
}
