// What has to be written down to fix a numbered sea: which of its drafts it is, and its par.
import ./draft { curtains_for, draft_sea }
import ./level { Level }

pub const last_sea = 9999
pub type SeaNumber = Int where 1 <= it <= last_sea

pub const lowest_par = 7
pub const highest_par = 12
pub type Par = Int where lowest_par <= it <= highest_par

// A listing is written in base 36, with two digits for the draft and one for the par.
const radix = 36
pub const drafts_per_sea = radix * radix
pub type DraftNumber = Int where 0 <= it < drafts_per_sea

pub data Listing { draft: DraftNumber, par: Par }

pub fn Listing.text(self) -> Text { (@draft * radix + @par).to_radix(radix, width: 3) }

pub fn Listing.parse(text: [u8]) -> Listing? {
  digits = try text.parse_digits(radix)
  Listing { draft: try DraftNumber.of(digits / radix), par: try Par.of(digits % radix) }
}

pub fn Listing.level(self, number: SeaNumber) -> Level {
  Level {
    name: "Sea {number}",
    introduction: "The old whale can always catch them here within par, but she needs her "
      + "bubbles to do it.",
    sea: draft_sea(number, @draft),
    curtains: curtains_for(number),
    par: @par,
  }
}

expect Listing { draft: 37, par: 12 }.text() == "11c"

test "a listing is three characters, which read back" (listing: Listing) {
  expect listing.text().size == 3 and Listing.parse(listing.text()) == listing
}
