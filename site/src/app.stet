// Herring in the Dark is a pursuit puzzle, in which a humpback hunts a school that it can't see.
import icons { Icon }
import widgets/toasts
import ./bookmark { Bookmark }
import ./chart { Chart }
import ./controls
import ./ending { Ending }
import ./game
import ./help { Help }
import ./keyboard
import ./messages { BrowserCopier, Copier }
import ./panel { Panel }
import ./rules/hunt { Hunt }
import ./rules/old_whale/old_whale
import ./sound
import ./stage { Stage }

// Every move is a real one, so the page can't find the school by trying moves on a copy of the
// hunt. The only others are the kept hunt's, which are played again as it's picked up.
claim never uses Hunt.play except [game.play, Bookmark.resume]
claim never uses Bookmark.resume except [game.resume_kept_hunt]

// Every hint goes through the one function that counts it against the third star.
claim never uses old_whale.advise except [game.ask_old_whale]

// Every move and hint goes through a function that first finds that the page isn't behind.
claim never uses game.play except [controls.attempt]
claim never uses game.ask_old_whale except [controls.ask_for_hint]

// Only a move that the player has just made is sounded, and so none of a kept hunt's.
claim never uses sound.play except [controls.attempt]

// Every message is one that a new hunt closes.
claim never uses toasts.show
claim never uses toasts.show_with_button except [messages.show_briefly, messages.show_until_closed]

with Copier = BrowserCopier {}

var shows_chart = false
var shows_help = false

view Page() {
  <main class="dark game" on.keydown={keyboard.press(event)}>
    <Header/>
    <Stage/>
    if game.outing.hunt.outcome is some(outcome) { <Ending outcome={outcome}/> } else { <Panel/> }
    if @shows_chart { <Chart on.close={@shows_chart = false}/> }
    if @shows_help { <Help on.close={@shows_help = false}/> }
    <toasts.ToastList/>
  </main>
}

view Header() {
  <header>
    <h1>"Herring in the Dark"</h1>
    <button class="ghost" on.click={@shows_chart = true}>"Hunts"</button>
    <button class="ghost" on.click={@shows_help = true}>"Rules"</button>
    <button
      class="ghost"
      aria-label={if sound.is_on { "Mute" } else { "Unmute" }}
      on.click={sound.toggle()}
    >
      <Icon name={if sound.is_on { icons.volume_2 } else { icons.volume_x }}/>
    </button>
  </header>
}
