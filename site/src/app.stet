// Herring in the Dark is a pursuit puzzle, in which a humpback hunts a school that it can't see.
import icons { Icon }
import widgets/toasts
import ./chart { Chart }
import ./ending { Ending }
import ./game
import ./help { Help }
import ./keyboard
import ./panel { Panel }
import ./sound
import ./stage { Stage }

var shows_chart = false
var shows_help = false

view Page() {
  <main class="dark game" on.keydown={keyboard.press(event)}>
    <Header/>
    <Stage/>
    if game.hunt.outcome is some(outcome) { <Ending outcome={outcome}/> } else { <Panel/> }
    if @shows_chart { <Chart on.close={@shows_chart = false}/> }
    if @shows_help { <Help on.close={@shows_help = false}/> }
    <toasts.ToastList/>
  </main>
}

view Header() {
  <header>
    <h1>"Herring in the Dark"</h1>
    <button class="ghost" on.click={@shows_chart = true}>"Hunts"</button>
    <button class="ghost" on.click={@shows_help = true}>"Rules"</button>
    <button
      class="ghost"
      aria-label={if sound.is_on { "Mute" } else { "Unmute" }}
      on.click={sound.toggle()}
    >
      <Icon name={if sound.is_on { icons.volume_2 } else { icons.volume_x }}/>
    </button>
  </header>
}
