// The card that ends a game, and the small medals in the list of volcanoes.
import icons { Icon }
import ./place { random_wild }
import ./rules/campaign { levels }
import ./rules/game { Medal, Score }
import ./session
import ./visit

fn goal(medal: Medal, par: Score) -> Text {
  match medal {
    :cleared => "Plume cleared"
    :few_gusts => "Par of {par.gusts.with_noun("gust", "gusts")}"
    :grand_finale => "Finale of {par.finale.with_noun("bolt", "bolts")}"
  }
}

view MedalIcon(medal: Medal) {
  match medal {
    :cleared => <Icon name={icons.sun}/>
    :few_gusts => <Icon name={icons.wind}/>
    :grand_finale => <Icon name={icons.zap}/>
  }
}

pub view Medals(score: Score?, par: Score, is_brief: Bool = false) {
  <span class="medals">
    for medal in Medal.all {
      is_earned = score is some(best) and best.earns(medal, par)
      <span class="medal" class.earned={is_earned}>
        <MedalIcon medal={medal}/>
        <span class.sr-only={is_brief}>{goal(medal, par)}</span>
        if not is_earned { <span class="sr-only">" (not earned)"</span> }
      </span>
    }
  </span>
}

pub view Result(score: Score) {
  <section class="result" aria-label="Result">
    <h2>
      "Cleared in {score.gusts.with_noun("gust", "gusts")}, "
      "ending with {score.finale.with_noun("bolt", "bolts")}"
    </h2>
    <Medals score={score} par={session.par}/>
    if visit.place is :volcano(index) and index + 1 < levels.size {
      <button class="primary" autofocus on.click={visit.go_to(:volcano(index + 1))}>
        "Next volcano"<Icon name={icons.arrow_right}/>
      </button>
    } else {
      <button class="primary" autofocus on.click={visit.go_to(random_wild())}>
        "New wild plume"<Icon name={icons.arrow_right}/>
      </button>
    }
  </section>
}
