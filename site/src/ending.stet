// What's beside the sea once a hunt is over: how it ended, and its replay.
import icons { Icon }
import ./controls
import ./game
import ./rules/hunt { Outcome }
import ./words

pub view Ending(outcome: Outcome) {
  <section class="panel ending" aria-label="How the hunt ended">
    <hgroup role="alert">
      <h2><small>{game.level.name}</small> " {words.headline(outcome)}"</h2>
      <p>{words.verdict(outcome, game.hunt.position)}</p>
    </hgroup>
    <Replay/>
    <footer>
      <button class="primary" on.click={controls.start(game.deal.level)}>"Hunt again"</button>
    </footer>
  </section>
}

view Replay() {
  <div class="replay">
    <h3>"The gold line is their real trail"</h3>
    <button class="icon" aria-label="Replay the hunt" on.click={game.replay()}>
      <Icon name={icons.play}/>
    </button>
    <input
      type="range"
      aria-label="Move"
      min="0"
      max={game.last_step}
      value={game.shown_step}
      on.input={game.scrub_to(value)}
    />
    <p>{words.caption(game.change.move, game.change.after)}</p>
  </div>
}
