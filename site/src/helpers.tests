// What the page tests share.
import test_tabs { BrowserTab, TestColor, css, open_blank_tab, open_tab, wait }
import ./deal { Deal, Ground, level_of }
import ./picture/layout { Layout, Point, center_of }
import ./rules/cell { Cell }
import ./rules/hunt { Hunt }
import ./rules/old_whale/following
import ./rules/old_whale/old_whale
import ./rules/position { Move }
import ./rules/sea { Sea }
import ./words

pub data Player { tab: BrowserTab, sea: Sea, layout: Layout }

// A test's Chromium paints the canvas without a GPU, so a test with many steps is quicker in a
// small window. This one is still wide enough to have the panel beside the sea.
pub const small_window = (700, 480)

pub fn blank_tab(window: (Int, Int)) -> BrowserTab {
  tab = open_blank_tab()
  tab.resize(window.0, window.1)
  tab
}

// Opens a link in a new tab. The seed counts through the map's haunts in reading order, from 0.
// Only a sea's link can do without one.
pub fn Player.new(ground: Ground, seed: Int? = none, window: (Int, Int) = (1280, 800)) -> Player {
  Player.visiting(blank_tab(window), ground, seed: seed)
}

// The same, in a tab that the test has already.
pub fn Player.visiting(tab: BrowserTab, ground: Ground, seed: Int? = none) -> Player {
  place = match ground {
    :level(number) => "level={number}"
    :sea(number) => "sea={number}"
  }

  tab.visit(if seed is some(given) { "/?{place}&seed={given}" } else { "/?{place}" })
  Player.at(tab, ground)
}

// Opens a new tab with no link, where the test expects this ground.
pub fn Player.without_link(ground: Ground) -> Player { Player.at(open_tab("/"), ground) }

// Takes over a tab that shows this ground.
pub fn Player.at(tab: BrowserTab, ground: Ground) -> Player {
  tab.set_frame_rate(1)
  sea = level_of(ground).sea
  box = tab.bounding_box(css("canvas"))
  Player { tab, sea, layout: Layout(sea, box.width, box.height) }
}

pub fn Player.reads(self, selector: Str) -> List<Text> { @tab.texts(css(selector)) }
pub fn Player.news(self) -> Text { @reads(".news").join("") }

pub fn Player.hover(self, cell: Cell) {
  pixel = @layout.pixel_of(center_of(cell))
  @tab.point_at(css("canvas"), pixel.x, pixel.y)
}

pub fn Player.pick(self, cell: Cell) {
  @hover(cell)
  @tab.pointer_down()
  @tab.pointer_up()
}

// Presses the key for a move, which makes a call and otherwise chooses the tool.
pub fn Player.press_key_for(self, move: Move) {
  @tab.press(match move {
    :call => "c"
    :swim(_) => "s"
    :blow(_) => "b"
    :lunge(_) => "l"
  })
}

pub fn Player.play(self, moves: [Move]) {
  for move in moves {
    @press_key_for(move)
    if move is :swim(cell) | :blow(cell) | :lunge(cell) { @pick(cell) }
  }
}

pub fn Player.touch(self, cell: Cell) {
  pixel = @layout.pixel_of(center_of(cell))
  @tab.finger_down(css("canvas"), pixel.x, pixel.y)
}

pub fn Player.tap(self, cell: Cell) {
  @touch(cell)
  @tab.finger_up()
}

pub fn Player.turns_taken(self) -> Int { @tab.count(css(".breath i.spent")) }
pub fn Player.stars_shown(self) -> Int { @tab.count(css(".feats .won")) }
pub fn Player.tool(self) -> Text { @reads(".tools [aria-pressed=true]").join("") }

pub fn messages(tab: BrowserTab) -> List<Text> {
  tab.texts(css(".toast")).map(text => text.replace(" ×", ""))
}

pub fn streak_at_ending(tab: BrowserTab) -> List<Text> { tab.texts(css(".ending .streak")) }

pub fn as_left(place: Str) -> Text { "Your hunt in {place} is as you left it." }

// Expects a hunt that isn't over, with just this message or none. The Cove and Sea 60 have par 9.
pub fn expect_hunt(tab: BrowserTab, heading: Str, turns: Int, message: Text? = none, par: Int = 9) {
  expect tab.texts(css("h2")) == [heading]
  expect tab.texts(css(".breath span"))[1] == "{turns} taken, par {par}"
  expect tab.count(css(".breath i.spent")) == turns
  expect messages(tab) == if message is some(text) { [text] } else { List<Text>() }
}

// Lets the picture catch up with the last move.
pub fn settle() { wait(4s) }

pub fn Player.color_at(self, point: Point) -> TestColor {
  pixel = @layout.pixel_of(point)
  @tab.color_at(css("canvas"), pixel.x, pixel.y)
}

// The cells that are lit up as part of the cloud, in reading order. It looks near the top corner of
// each, where no fish or arrow is. The whale lights up its own cell, so that's left out.
pub fn Player.glowing_cells(self, whale: Cell) -> List<Cell> {
  settle()
  @sea.water.keys().filter(cell => {
    color = @color_at(center_of(cell) - Point { y: 45.0 })
    cell != whale and color.r + color.g + color.b > 158
  })
}

pub fn Player.color_between(self, a: Cell, b: Cell) -> TestColor {
  @color_at(center_of(a).toward(center_of(b), 0.5))
}

// Whether the school's trail is drawn between two cells.
pub fn Player.is_gold(self, a: Cell, b: Cell) -> Bool {
  color = @color_between(a, b)
  color.r > 240 and 130 < color.b < 170
}

// With seed 4, the Cove's school flees from (2,2) to (5,2), where it's caught on the sixth turn.
pub fn Player.chase_east(self) {
  @tab.click("Call")
  @pick(Cell(2, 2))
  @tab.click("Call")
  @pick(Cell(3, 2))
  @tab.click("Call")
  @tab.click("Lunge")
  @pick(Cell(5, 2))
}

// With seed 1, the Cove's school is then known to be at (3,0), cornered and in reach.
pub fn Player.corner_in_the_north(self) {
  @tab.click("Call")
  @pick(Cell(1, 1))
  @tab.click("Call")
}

// This goes on to a sure catch, on the fourth turn.
pub fn Player.win_in_the_north(self) {
  @corner_in_the_north()
  @pick(Cell(3, 0))
}

// Asks the page for each hint, follows it, and returns what each said. `twin` is a copy of the
// page's hunt, which tells which cell is marked, and the page has to agree about the move.
pub fn Player.follow_hints(self, take twin: Hunt) -> List<Text> {
  var ahead = copy twin, said = List<Text>()
  for advice in following.follow_hints(edit ahead) {
    @tab.press("h")
    said.push(@news())
    expect said.last() == words.hint(advice, twin.position)
    @play([advice.move])
    twin.play(advice.move)
  }

  said
}

// Catches a school that the test doesn't know, by the old whale's moves but without asking the page
// for a hint. It keeps every hunt that fits what the page has said.
pub fn Player.catch_unaided(self, ground: Ground) {
  var hunts = List.filled_by(@sea.haunts.size, seed => Deal { ground, seed }.begin())
  while hunts[0].outcome is none and old_whale.advise(hunts[0].position) is some(advice) {
    for edit hunt in hunts { hunt.play(advice.move) }
    @play([advice.move])
    if advice.move != :call { continue }
    news = @news()
    hunts.retain(
      hunt => hunt.position.cloud.last_sounding() is some(sounding)
        and news.contains(sounding.answer.echo.name)
    )
  }

  expect @reads("h2").join("").ends_with("A mouthful of herring")
}

pub fn opening(cells: Int) -> Text {
  "The school hides in one of {cells} glowing cells. Call to find out which."
}

pub const first_moves_in_sea_60: List<Move> = [
  :swim(Cell(4, 6)), :swim(Cell(2, 7)), :blow(Cell(-1, 6)), :call,
]

// With seed 0, these go on from those to a sure catch on par.
pub const last_moves_in_sea_60: List<Move> = [
  :swim(Cell(2, 5)), :call, :swim(Cell(0, 5)), :call, :swim(Cell(2, 4)), :lunge(Cell(4, 3)),
]

// Leaves a hunt in Sea 60 under way, with three turns taken.
pub fn partway_through_sea_60() -> Player {
  player = Player(:sea(60), seed: 0)
  player.play(first_moves_in_sea_60)
  player
}

// Plays the hunt in Sea 60 to its catch. It returns the stars, and the streak if that's shown.
pub fn finish(player: Player, moves: [Move] = last_moves_in_sea_60) -> (Int, List<Text>) {
  player.play(moves)
  (player.stars_shown(), streak_at_ending(player.tab))
}
