// Herring in the Dark is a pursuit puzzle, in which a humpback hunts a school that it can't see.
import ./panel { Panel }
import ./stage { Stage }

view Page() {
  <main class="dark game">
    <header><h1>"Herring in the Dark"</h1></header>
    <Stage/>
    <Panel/>
  </main>
}
