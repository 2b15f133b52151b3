// What's beside the sea once a hunt is over: how it ended, its stars and its replay.
import icons { Icon }
import ./address
import ./chart { Star, Streak }
import ./controls
import ./game
import ./messages
import ./record/record
import ./replay
import ./rules/hunt { Outcome }
import ./today
import ./words

pub view Ending(outcome: Outcome) {
  <section class="panel ending" aria-label="How the hunt ended">
    <hgroup role="alert">
      <h2><small>{game.level.name}</small> " {words.headline(outcome)}"</h2>
      <p>{words.verdict(outcome, game.outing.hunt)}</p>
    </hgroup>
    <ul class="feats">
      <li><Star is_won={game.stars_won >= 1}/>"Catch the school"</li>
      <li><Star is_won={game.stars_won >= 2}/>"Be sure before you lunge"</li>
      <li>
        <Star is_won={game.stars_won >= 3}/>"Do both within {game.level.par} turns, with no hint"
      </li>
    </ul>
    if game.outing.won_day() is not none { <CurrentStreak/> }
    <Replay/>
    <Onward is_won={outcome == :caught}/>
    <footer>
      <button class="ghost" on.click={messages.offer_link(address.link_to(game.outing.deal))}>
        <Icon name={icons.link}/>"Challenge a friend to this school"
      </button>
    </footer>
  </section>
}

view CurrentStreak() {
  live day = today.watch()

  <Streak days={record.streak(@day.current)}/>
}

view Onward(is_won: Bool) {
  <div class="onward">
    <button class.primary={not is_won} on.click={controls.start(game.ground)}>"Hunt again"</button>
    if is_won {
      <button class="primary" on.click={controls.start(game.ground.next(today.day()))}>
        "Next hunt"
      </button>
    }
  </div>
}

view Replay() {
  <div class="replay">
    <h3>"The gold line is their real trail"</h3>
    <button class="icon" aria-label="Replay the hunt" on.click={replay.run()}>
      <Icon name={icons.play}/>
    </button>
    <input
      type="range"
      aria-label="Move"
      min="0"
      max={replay.last_step}
      value={replay.shown_step}
      on.input={replay.scrub_to(value)}
    />
    <p>{words.caption(replay.change.move, replay.change.after)}</p>
  </div>
}
