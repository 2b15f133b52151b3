// What's beside the sea while a hunt goes on: its news, its figures and its moves.
import icons { Icon }
import ./controls { Tool }
import ./game
import ./help
import ./rules/call { Echo }
import ./words

live position = game.outing.hunt.position

live news = match controls.notice {
  some(:refused(refusal)) => words.explain(refusal)
  some(:hint(advice)) => words.hint(advice, @position)
  some(:no_hint) => "The old whale sees no way from here. Play on, or start over."
  some(:tap_again) => "This is only a preview. Tap the same cell again to do it."
  none => words.report(game.outing.hunt.moves().last(), @position)
}

pub view Panel() {
  <section class="panel" aria-label="The hunt">
    <hgroup>
      <h2>
        if game.ground is :level(number) { <small>"Hunt {number}"</small> }
        " {game.level.name}"
      </h2>
      <p>{game.level.introduction}</p>
    </hgroup>
    <Breath/>
    <p class="news" class.notice={controls.notice is not none} role="status">{@news}</p>
    <CallBox/>
    <Tools/>
    <help.Legend/>
    <footer>
      <button class="ghost" on.click={controls.ask_for_hint()}>
        <Icon name={icons.lightbulb}/>"Hint"
      </button>
      <button class="ghost" on.click={controls.start(game.ground)}>
        <Icon name={icons.rotate_ccw}/>"Start over"
      </button>
    </footer>
  </section>
}

view Breath() {
  <div class="breath">
    <p>
      <span>"Breath for {@position.turns_left().with_noun("turn", "turns")}"</span>
      <span>"{@position.turn} taken, par {game.level.par}"</span>
    </p>
    <div aria-hidden="true">
      for turn in 0..@position.breath {
        <i class.spent={turn < @position.turn} class.spare={turn >= game.level.par}></i>
      }
    </div>
  </div>
}

// The Call button, with a forecast of how the cloud's cells would answer.
view CallBox() {
  live is_risky = @position.could_call_lose()
  live warning = words.warning(@position, controls.aim)

  // The second half of a double click mustn't make a call whose warning has only just appeared.
  fn press(event: PointerEvent) {
    if event.click_count <= 1 or not @is_risky { controls.attempt(:call) }
  }

  <div class="call-box" class.risky={@is_risky}>
    <button class="call" on.click={press(event)}><Icon name={icons.radio}/>"Call"</button>
    <ul class="forecast" aria-label="How the cloud would answer">
      for echo in Echo.all {
        count = @position.cloud.count_echoing(@position.call_after(controls.aim), echo)
        <li class="echo-{echo.name}" class.silent={count == 0}>
          <b>"{count} {echo.name}"</b>
          <small>{words.range_of(echo)}</small>
        </li>
      }
    </ul>
    <p class="peril" class.calm={@warning?.is_good_news else false} role="alert">
      {@warning?.text else ""}
    </p>
  </div>
}

view Tools() {
  <div class="tools" role="group" aria-label="What picking a cell does">
    <ToolButton tool={:swim}><Icon name={icons.navigation}/>"Swim"</ToolButton>
    <ToolButton tool={:curtain}>
      <Icon name={icons.bubbles}/>"Curtain ×{@position.curtains_left}"
    </ToolButton>
    <ToolButton tool={:lunge}><Icon name={icons.fish}/>"Lunge"</ToolButton>
    <p>{words.instructions(controls.tool, not controls.targets.is_empty())}</p>
  </div>
}

view ToolButton(tool: Tool, children: view()) {
  // A mouse stops aiming as it leaves the sea. A finger that has come here has left it too.
  fn press(event: PointerEvent) {
    if event.touch { controls.point_at(none) }
    controls.choose(tool)
  }

  <button
    aria-pressed={controls.tool == tool}
    class.idle={controls.targets_of(tool).is_empty()}
    on.click={press(event)}
  >
    children()
  </button>
}
