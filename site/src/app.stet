// Herring in the Dark is a pursuit puzzle, in which a humpback hunts a school that it can't see.
import icons { Icon }
import widgets/toasts
import ./chart { Chart }
import ./ending { Ending }
import ./game
import ./keyboard
import ./panel { Panel }
import ./stage { Stage }

var shows_chart = false

view Page() {
  <main class="dark game" on.keydown={keyboard.press(event)}>
    <Header/>
    <Stage/>
    if game.hunt.outcome is some(outcome) { <Ending outcome={outcome}/> } else { <Panel/> }
    if @shows_chart { <Chart on.close={@shows_chart = false}/> }
    <toasts.ToastList/>
  </main>
}

view Header() {
  <header>
    <h1>"Herring in the Dark"</h1>
    <button class="ghost" on.click={@shows_chart = true}><Icon name={icons.map}/>"Hunts"</button>
  </header>
}
