// The hunt that's being played.
import page
import ./address
import ./bookmark { Bookmark }
import ./deal { Deal, Ground, level_of }
import ./kept
import ./messages
import ./progress
import ./recent { Mark }
import ./rules/hunt { Hunt }
import ./rules/logbook { Entry }
import ./rules/old_whale { Advice }
import ./rules/position { Move }
import ./rules/stars { stars_for }
import ./today

data Resumed { bookmark: Bookmark, hunt: Hunt }

// The kept hunt, if the page opened with that.
var resumed = resume_kept_hunt(found => address.suits(found.deal))

var id = @resumed?.bookmark.id else page.uuid()
var begun_on = @resumed?.bookmark.begun_on else today.day()
pub var deal = @resumed?.bookmark.deal else first_deal()
pub var hunt = @resumed?.hunt else @deal.begin()
pub var has_had_hint = @resumed?.bookmark.has_had_hint else false

pub live level = level_of(@deal.ground)
pub live stars_won = stars_for(@hunt, @level.par, @has_had_hint)
live bookmark = Bookmark.of(@id, @deal, @hunt, @begun_on, @has_had_hint)

// What the logbook is told of this hunt. A level has no place there.
pub live entry: Entry? = match @deal.ground {
  :level(_) => none
  :sea(sea) => Entry { sea, begun_on: @begun_on, stars: @stars_won, has_had_hint: @has_had_hint }
}

task greet {
  if @resumed is not none { welcome_back() }
}

fn welcome_back() {
  messages.show_briefly("Your hunt in {@level.name} is as you left it.")
}

fn resume_kept_hunt(is_wanted: fn(Bookmark) -> Bool) -> Resumed? {
  found = try kept.read()
  if not is_wanted(found) { return none }
  Resumed { bookmark: found, hunt: try found.resume() }
}

fn first_deal() -> Deal {
  address.linked_deal() else Deal.at_random(progress.first_ground(@begun_on))
}

pub fn start(ground: Ground) {
  kept.replace(none)
  deal_afresh(ground)
}

fn deal_afresh(ground: Ground) {
  address.leave_link()
  @id = page.uuid()
  @begun_on = today.day()
  @deal = Deal.at_random(ground)
  @has_had_hint = false
  take_up(@deal.begin())
}

fn take_up(take next: Hunt) {
  messages.close_all()
  @hunt = next
}

// Returns false, and changes nothing, unless another page has moved in this hunt.
pub fn catch_up() -> Bool {
  if not kept.recent_hunts().is_ahead_of(@id, @hunt.moves().size) { return false }

  if resume_kept_hunt(found => found.id == @id) is some(latest) {
    @begun_on = latest.bookmark.begun_on
    @deal = latest.bookmark.deal
    @has_had_hint = latest.bookmark.has_had_hint
    take_up(latest.hunt)
    welcome_back()
  } else {
    deal_afresh(@deal.ground)
    messages.show_briefly("That hunt went on elsewhere, so here's a new one.")
  }

  true
}

// Fails with a Refusal if the move isn't allowed.
pub fn play(move: Move) {
  @hunt.play(move)

  // A hint in any of the hunt's pages counts here.
  if kept.recent_hunts().has_hint_in(@id) { @has_had_hint = true }
  kept.replace(@bookmark)
  mark = Mark { id: @id, moves_made: @hunt.moves().size, has_had_hint: @has_had_hint }
  kept.change_recent_hunts(hunts => hunts.add_move(mark))
  if @entry is some(entry) { progress.log(entry) } else { progress.record(@level, @stars_won) }
}

pub fn ask_old_whale() -> Advice? {
  advice = try old_whale.advise(@hunt.position)
  @has_had_hint = true

  // Until the first move, nothing is kept and no other page can have the hunt.
  if @bookmark is none { return advice }

  // A reload mustn't wipe the hint out. But it's no move, so it can't displace another tab's hunt.
  if kept.read() is some(found) and found.id == @id {
    kept.replace(Bookmark { ..found, has_had_hint: true })
  }

  kept.change_recent_hunts(hunts => hunts.add_hint(@id))
  advice
}
