// Herring in the Dark is a pursuit puzzle, in which a humpback hunts a school that it can't see.
import ./ending { Ending }
import ./game
import ./panel { Panel }
import ./stage { Stage }

view Page() {
  <main class="dark game">
    <header><h1>"Herring in the Dark"</h1></header>
    <Stage/>
    if game.hunt.outcome is some(outcome) { <Ending outcome={outcome}/> } else { <Panel/> }
  </main>
}
