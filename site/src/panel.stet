// What's beside the sea while a hunt goes on: its news, its figures and its moves.
import icons { Icon }
import ./game
import ./rules/call { Echo }
import ./words

live position = game.hunt.position

pub view Panel() {
  <section class="panel" aria-label="The hunt">
    <hgroup>
      <h2><small>"Hunt {game.deal.level}"</small> " {game.level.name}"</h2>
      <p>{game.level.introduction}</p>
    </hgroup>
    <Breath/>
    <p class="news" role="status">{words.report(game.change.move, @position)}</p>
    <CallBox/>
    <footer>
      <button class="ghost" on.click={game.start(game.deal.level)}>
        <Icon name={icons.rotate_ccw}/>"Start over"
      </button>
    </footer>
  </section>
}

view Breath() {
  <div class="breath">
    <p>
      <span>"Breath for {@position.turns_left().with_noun("turn", "turns")}"</span>
      <span>"{@position.turn} taken, par {game.level.par}"</span>
    </p>
    <div aria-hidden="true">
      for turn in 0..@position.breath {
        <i class.spent={turn < @position.turn} class.spare={turn >= game.level.par}></i>
      }
    </div>
  </div>
}

// The Call button, with a forecast of how the cloud's cells would answer.
view CallBox() {
  live warning = words.dive_warning(@position)

  <div class="call-box" class.risky={@warning is not none}>
    <button class="call" on.click={game.play(:call)}><Icon name={icons.radio}/>"Call"</button>
    <ul class="forecast" aria-label="How the cloud would answer">
      for echo in Echo.all {
        count = @position.cloud.count_echoing(@position.next_call(), echo)
        <li class="echo-{echo.name}" class.silent={count == 0}>
          <b>"{count} {echo.name}"</b>
          <small>{words.range_of(echo)}</small>
        </li>
      }
    </ul>
    if @warning is some(warning) { <p class="peril" role="alert">{warning}</p> }
  </div>
}
