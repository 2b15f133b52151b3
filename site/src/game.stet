// The hunt that's being played.
import page
import ./address
import ./bookmark { Bookmark }
import ./deal { Deal, Ground, level_of }
import ./kept
import ./messages
import ./outing { Outing }
import ./record/record
import ./rules/calendar { Day }
import ./rules/old_whale/old_whale { Advice }
import ./rules/position { Move }
import ./rules/stars { stars_for }
import ./today

pub var outing = resume_kept_hunt(found => address.suits(found.deal)) else first_outing()

// A move leaves this as it was, so a numbered sea isn't drawn again for `level`.
pub live ground = @outing.deal.ground
pub live level = level_of(@ground)
pub live stars_won = stars_for(@outing.hunt, @level.par, @outing.has_had_hint)

// Only a kept hunt is under way as the page opens.
task greet {
  if @outing.is_under_way() { welcome_back() }
}

fn welcome_back() {
  messages.show_briefly("Your hunt in {@level.name} is as you left it.")
}

fn resume_kept_hunt(is_wanted: fn(Bookmark) -> Bool) -> Outing? {
  found = try kept.read()
  if is_wanted(found) { found.resume() } else { none }
}

fn first_outing() -> Outing {
  day = today.day()
  new_outing(address.linked_deal() else Deal.at_random(record.first_ground(day)), day)
}

fn new_outing(deal: Deal, begun_on: Day) -> Outing {
  Outing { id: page.uuid(), deal, begun_on, hunt: deal.begin() }
}

pub fn start(ground: Ground) {
  kept.drop()
  deal_afresh(ground)
}

fn deal_afresh(ground: Ground) {
  address.leave_link()
  take_up(new_outing(Deal.at_random(ground), today.day()))
}

fn take_up(take next: Outing) {
  messages.close_all()
  @outing = next
}

// Returns false, and changes nothing, unless another page has moved in this hunt.
pub fn catch_up() -> Bool {
  if not kept.is_behind(@outing) { return false }

  if resume_kept_hunt(found => found.id == @outing.id) is some(latest) {
    take_up(latest)
    welcome_back()
  } else {
    deal_afresh(@ground)
    messages.show_briefly("That hunt went on elsewhere, so here's a new one.")
  }

  true
}

// Fails with a Refusal if the move isn't allowed.
pub fn play(move: Move) {
  @outing.hunt.play(move)

  // A hint in any of the hunt's pages counts here, so that's settled before anything is saved.
  if kept.has_hint_in(@outing) { @outing.has_had_hint = true }
  kept.note_move(@outing)
  record.add(@outing, @stars_won)
}

pub fn ask_old_whale() -> Advice? {
  advice = try old_whale.advise(@outing.hunt.position)
  @outing.has_had_hint = true
  kept.note_hint(@outing)
  advice
}
