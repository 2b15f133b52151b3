// The numbered seas. Finding a fair one can take the old whale many seconds, so survey/main.stet
// did that once for every number, and the page only has to draw the draft that it picked.
import ./level { Level }
import ./listing { Listing, SeaNumber }

// Each sea in turn has three characters, and then a space or a line break. This must never change.
const listings: [u8] = embed "seas.txt"

pub fn numbered_sea(number: SeaNumber) -> Level {
  at = (number - 1) * 4
  found = Listing.parse(listings[at..at + 3]) else panic("sea {number} isn't listed")
  found.level(number)
}
