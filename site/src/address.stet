// The page's address, which may be a link to a hunt. deal.stet says what a link means.
import browser
import router
import ./deal { Deal }

pub fn linked_deal() -> Deal? {
  Deal.from_query(router.query("level"), router.query("sea"), router.query("seed"))
}

// Whether a page at this address should pick up a hunt of this deal.
pub fn suits(deal: Deal) -> Bool {
  deal.suits_query(router.query("level"), router.query("sea"), router.query("seed"))
}

// Once a link's hunt is left behind, a reload shouldn't go back to it.
pub fn leave_link() {
  if router.query("seed") is not none or router.query("sea") is not none { router.replace("/") }
}

pub fn link_to(deal: Deal) -> Text {
  window.location.origin + window.location.pathname + deal.query()
}
