// The line of words under the plume, which says whatever is most useful just now.
import ./hints { Hint }
import ./picture/cells { signed }
import ./playback
import ./pointer
import ./rules/game { Game }
import ./rules/lightning { Bolt, supply }
import ./rules/plume { Plume }
import ./rules/replay { Replay }
import ./rules/stranded { is_stranded }
import ./session
import ./visit
import ./watching

pub view Caption() {
  <p class="caption" role="status">{words()}</p>
}

fn words() -> Text {
  if visit.is_forging { return "The mountain stirs…" }
  if watching.replay is some(replay) { return describe_step(replay) }
  if pointer.forecast is some(ahead) { return describe_price(ahead) + describe_forecast(ahead) }
  if pointer.probe is some(bolt) { return describe_probe(session.game.plume, bolt) }
  if hints.hint is some(hint) { return describe_hint(hint) }
  if playback.is_settled and is_stranded(session.game.plume) {
    return "The channels have gone cold, and these pockets can never meet. Undo, or restart."
  }

  visit.place.advice()
}

fn describe_price(ahead: Game) -> Text {
  if pointer.aimed?.cells == 1 { "" } else { "{ahead.turns.size.with_noun("gust", "gusts")}. " }
}

fn describe_forecast(ahead: Game) -> Text {
  bolts = ahead.turns.sum(turn => turn.chain.size)
  if bolts == 0 { return "Let go to blow this layer. Nothing will flash yet." }
  ending = if ahead.plume.is_clear() { ", and clear the plume!" } else { "." }
  "Let go to set off {bolts.with_noun("bolt", "bolts")}{ending}"
}

fn describe_hint(hint: Hint) -> Text {
  match hint {
    :thinking => "Reading the wind…"
    :found(gust, gusts_left) => {
      gusts = gusts_left.with_noun("more gust", "more gusts")
      "Blow layer {gust.layer + 1} {gust.wind.name}. You can clear the plume in {gusts}."
    }
    :not_found(limit) => "No {limit} gusts can clear the plume from here. Try Undo."
  }
}

fn describe_probe(plume: Plume, bolt: Bolt) -> Text {
  "{describe_supply(plume, bolt)}, but the easiest path between them costs {bolt.cost}."
}

fn describe_supply(plume: Plume, bolt: Bolt) -> Text {
  pair = "{signed(plume.charges[bolt.from])} and {signed(plume.charges[bolt.to])}"
  "{pair} supply {supply(plume, bolt.from, bolt.to)}"
}

fn describe_step(replay: Replay) -> Text {
  if replay.flash() is some(flash) {
    which = "Gust {replay.step.gusts}, bolt {replay.chain_so_far()} of {replay.bolt_count()}"
    supplied = describe_supply(flash.before, flash.bolt)
    return "{which}: {supplied}, and the path costs {flash.bolt.cost}."
  }

  verdict = watching.verdict() else return describe_rest(replay)
  "{describe_rest(replay)} {verdict.words}"
}

fn describe_rest(replay: Replay) -> Text {
  gusts = replay.step.gusts
  if gusts == 0 { return "The start." }
  gust = replay.game.turns[gusts - 1].gust
  "Gust {gusts} blew layer {gust.layer + 1} {gust.wind.name}."
}
