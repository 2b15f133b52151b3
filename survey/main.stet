// Picks the draft for each numbered sea, and prints what's kept in site/src/rules/seas.txt.
//
// Careful: the picks depend on the old whale. Once she has changed, a new survey would give some
// numbers another sea, which must never happen.
import parallel
import /site/src/rules/listing { Listing, Par, SeaNumber, drafts_per_sea, highest_par, last_sea }
import ./trial

const listings_per_line = 25

// The first of a number's drafts that passes every trial.
fn survey(number: SeaNumber) -> Listing {
  for draft in 0..drafts_per_sea {
    roomy = Listing { draft, par: highest_par }.level(number)
    if not trial.has_fitting_size(roomy) { continue }
    turns = trial.longest_hunt(roomy) else continue
    found = Listing { draft, par: Par.of(turns) else continue }

    // A lower par gives less breath, which can change her hints, so they're tried again.
    level = found.level(number)
    if trial.needs_curtains(level) and trial.is_fair(level) { return found }
  }

  panic("no draft of sea {number} will do")
}

fn main() {
  listings = parallel.filled_by(last_sea, index => survey(index + 1).text())
  for line in listings.chunks(listings_per_line) { Console.print(line.join(" ")) }
}
