// The hunt that's being played, and its replay.
import page
import router
import ./bookmark { Bookmark }
import ./deal { Deal, Ground, level_of }
import ./kept
import ./messages
import ./picture/scene { Change }
import ./progress
import ./recent { Mark }
import ./rules/cell { Cell }
import ./rules/hunt { Hunt }
import ./rules/logbook { Entry }
import ./rules/old_whale { Advice }
import ./rules/position { Move }
import ./rules/stars { stars_for }
import ./today

data Resumed { bookmark: Bookmark, hunt: Hunt }

// The kept hunt, if the page opened with that.
var resumed = resume_kept_hunt(suits_address)

var id = @resumed?.bookmark.id else page.uuid()
var begun_on = @resumed?.bookmark.begun_on else today.day()
pub var deal = @resumed?.bookmark.deal else first_deal()
pub var hunt = @resumed?.hunt else @deal.begin()
pub var has_had_hint = @resumed?.bookmark.has_had_hint else false

// The change that the picture shows. `changes` counts them, so that it can tell when there's
// another.
pub var change = Change.at_rest(@hunt.position)
pub var changes = 0

// How many moves into the hunt that change is. Only a replay takes this back.
pub var shown_step = @hunt.moves().size

pub live level = level_of(@deal.ground)
pub live stars_won = stars_for(@hunt, @level.par, @has_had_hint)
pub live last_step = (@hunt.story()?.size else 1) - 1
live bookmark = Bookmark.of(@id, @deal, @hunt, @begun_on, @has_had_hint)

// What the logbook is told of this hunt. A level has no place there.
pub live entry: Entry? = match @deal.ground {
  :level(_) => none
  :sea(sea) => Entry { sea, begun_on: @begun_on, stars: @stars_won, has_had_hint: @has_had_hint }
}

pub live shown_trail: List<Cell> = match @hunt.story() {
  some(story) => story[..@shown_step + 1].map(step => step.school)
  none => []
}

// The picture shows the hunt as it stands, or once it's over, the step that the replay has come to.
tested claim match @hunt.story() {
  none => @change.after == @hunt.position and @shown_trail.is_empty()
  some(story) =>
    @change.after == story[@shown_step].position and @change.move == story[@shown_step].move
}

task greet {
  if @resumed is not none { welcome_back() }
}

fn welcome_back() {
  messages.show_briefly("Your hunt in {@level.name} is as you left it.")
}

fn resume_kept_hunt(is_wanted: fn(Bookmark) -> Bool) -> Resumed? {
  found = try kept.read()
  if not is_wanted(found) { return none }
  Resumed { bookmark: found, hunt: try found.resume() }
}

fn suits_address(found: Bookmark) -> Bool {
  found.deal.suits_query(router.query("level"), router.query("sea"), router.query("seed"))
}

fn first_deal() -> Deal {
  Deal.from_query(router.query("level"), router.query("sea"), router.query("seed"))
    else Deal.at_random(progress.first_ground(@begun_on))
}

pub fn start(ground: Ground) {
  kept.replace(none)
  deal_afresh(ground)
}

fn deal_afresh(ground: Ground) {
  // A link's hunt is left behind, so a reload shouldn't go back to it.
  if router.query("seed") is not none or router.query("sea") is not none { router.replace("/") }

  @id = page.uuid()
  @begun_on = today.day()
  @deal = Deal.at_random(ground)
  @has_had_hint = false
  take_up(@deal.begin())
}

fn take_up(take next: Hunt) {
  messages.close_all()
  replay.stop()
  @hunt = next
  show(@hunt.moves().size, Change.at_rest(@hunt.position))
}

// Returns false, and changes nothing, unless another page has moved in this hunt.
pub fn catch_up() -> Bool {
  if not kept.recent_hunts().is_ahead_of(@id, @hunt.moves().size) { return false }

  if resume_kept_hunt(found => found.id == @id) is some(latest) {
    @begun_on = latest.bookmark.begun_on
    @deal = latest.bookmark.deal
    @has_had_hint = latest.bookmark.has_had_hint
    take_up(latest.hunt)
    welcome_back()
  } else {
    deal_afresh(@deal.ground)
    messages.show_briefly("That hunt went on elsewhere, so here's a new one.")
  }

  true
}

// Fails with a Refusal if the move isn't allowed.
pub fn play(move: Move) {
  before = copy @hunt.position
  @hunt.play(move)
  show(@shown_step + 1, Change { before, move, after: @hunt.position })

  // A hint in any of the hunt's pages counts here.
  if kept.recent_hunts().has_hint_in(@id) { @has_had_hint = true }
  kept.replace(@bookmark)
  mark = Mark { id: @id, moves_made: @hunt.moves().size, has_had_hint: @has_had_hint }
  kept.change_recent_hunts(hunts => hunts.add_move(mark))
  if @entry is some(entry) { progress.log(entry) } else { progress.record(@level, @stars_won) }
}

pub fn ask_old_whale() -> Advice? {
  advice = try old_whale.advise(@hunt.position)
  @has_had_hint = true

  // Until the first move, nothing is kept and no other page can have the hunt.
  if @bookmark is none { return advice }

  // A reload mustn't wipe the hint out. But it's no move, so it can't displace another tab's hunt.
  if kept.read() is some(found) and found.id == @id {
    kept.replace(Bookmark { ..found, has_had_hint: true })
  }

  kept.change_recent_hunts(hunts => hunts.add_hint(@id))
  advice
}

pub action replay() {
  restart if running

  for step in 0..=@last_step {
    show_again(step)
    await sleep(if @change.move == :call { 1700ms } else { 1s })
  }
}

pub fn scrub_to(step: Int) {
  replay.stop()
  show_again(step)
}

fn show_again(step: Int) {
  story = @hunt.story() else return
  before = story[max(step - 1, 0)].position
  show(step, Change { before, move: story[step].move, after: story[step].position })
}

fn show(step: Int, take next: Change) {
  @shown_step = step
  @change = next
  @changes += 1
}
