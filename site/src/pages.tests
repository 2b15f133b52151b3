// Several pages that have the same hunt. Each test begins on 1 March 2027, the day of Sea 60.
import random
import test_tabs { open_blank_tab, wait }
import ./helpers {
  Player, as_left, expect_hunt, finish, first_moves_in_sea_60, last_moves_in_sea_60, messages,
  partway_through_sea_60, small_window,
}
import ./rules/cell { Cell }
import ./rules/position { Move }

with test_tabs

const went_on = "That hunt went on elsewhere, so here's a new one."

test "Back shows the moves that were made since" {
  set_time_limit(300s)
  player = partway_through_sea_60()
  player.tab.visit("/?sea=60")
  player.play(last_moves_in_sea_60[..3])
  player.tab.back()
  expect_hunt(player.tab, "Sea 60", 6, message: as_left("Sea 60"))
  expect finish(player, moves: last_moves_in_sea_60[3..]) == (3, ["Streak: 1"])
  expect player.tab.value("Move") == "10"
}

test "a hint in one tab counts in the other" {
  set_time_limit(300s)
  first = partway_through_sea_60()
  second = Player.without_link(:sea(60))
  first.tab.click("Hint")
  second.play(last_moves_in_sea_60[..1])
  expect second.turns_taken() == 4
  first.tab.reload()
  expect_hunt(first.tab, "Sea 60", 4, message: as_left("Sea 60"))
  expect finish(each(first, second), moves: last_moves_in_sea_60[1..]) == (2, [])
}

test "a hint counts in the other tab even when their hunt isn't the kept one" {
  set_time_limit(300s)
  first = partway_through_sea_60()
  second = Player.without_link(:sea(60))
  elsewhere = Player(:level(1), seed: 4)
  elsewhere.play([:call])
  first.tab.click("Hint")
  elsewhere.tab.reload()
  expect elsewhere.turns_taken() == 1
  expect finish(second) == (2, [])
}

test "a hint in another tab neither displaces the kept hunt nor counts against it" {
  set_time_limit(300s)
  first = partway_through_sea_60()
  behind = Player.without_link(:sea(60))
  unmoved = Player(:level(1), seed: 4)
  first.play(last_moves_in_sea_60[..1])
  for other in [behind, unmoved] { other.tab.press("h") }
  expect behind.news() == first.news() and unmoved.news().starts_with("The old whale would")
  for other in [behind, unmoved] { other.tab.close() }

  first.tab.reload()
  expect finish(first, moves: last_moves_in_sea_60[1..]) == (3, ["Streak: 1"])
}

test "a hint doesn't keep again a hunt that another tab has ended" {
  set_time_limit(180s)
  first = Player(:level(3), seed: 0)
  first.play([:call, :call])
  second = Player.without_link(:level(3))
  first.play([:call])
  second.tab.press("h")
  expect messages(second.tab) == ["That hunt went on elsewhere, so here's a new one."]
  expect second.news().starts_with("The school hides")
    and second.tab.stored(:local, "herring-hunt") is none
}

test "a tab that's behind catches up when it's shown, or else in place of a hint" {
  set_time_limit(300s)
  is_hidden = each(false, true)
  first = partway_through_sea_60()
  second = Player.without_link(:sea(60))
  second.tab.click("Lunge")
  if is_hidden { second.tab.hide() }
  first.play(last_moves_in_sea_60[..3])
  expect second.turns_taken() == 3

  if is_hidden { second.tab.show() } else { second.tab.click("Hint") }
  expect_hunt(second.tab, "Sea 60", 6, message: as_left("Sea 60"))
  expect second.news() == first.news() and second.tool() == "Swim"
  expect finish(second, moves: last_moves_in_sea_60[3..]) == (3, ["Streak: 1"])
}

test "a move in a hunt that has ended elsewhere deals a new one, and leaves the kept hunt alone" {
  set_time_limit(300s)
  goes_on = each(false, true)
  first = partway_through_sea_60()
  second = Player.without_link(:sea(60))
  first.play(last_moves_in_sea_60)
  if goes_on {
    first.tab.visit("/?level=1&seed=4")
    first.play([:call])
  }

  second.play([:swim(Cell(2, 5))])
  expect_hunt(second.tab, "Sea 60", 0, message: went_on)
  third = Player.without_link(:level(1))
  if goes_on {
    expect_hunt(third.tab, "Hunt 1 The Cove", 1, message: as_left("The Cove"))
  } else {
    expect first.reads("h2") == ["Sea 60 A mouthful of herring"]
    expect_hunt(third.tab, "Hunt 1 The Cove", 0)
  }
}

test "two tabs that were dealt the same link have different hunts" {
  set_time_limit(300s)
  first = Player(:sea(60), seed: 0)
  second = Player(:sea(60), seed: 0)
  first.tab.click("Hint")
  first.play(first_moves_in_sea_60[..1])
  expect finish(second, moves: first_moves_in_sea_60 + last_moves_in_sea_60) == (3, ["Streak: 1"])
  expect_hunt(first.tab, "Sea 60", 1)
  first.play(first_moves_in_sea_60[1..2])
  expect_hunt(first.tab, "Sea 60", 2)
}

test "Back to a hunt that has since ended deals a new one, and leaves its link behind" {
  set_time_limit(300s)
  player = partway_through_sea_60()
  player.tab.visit("/?sea=60")
  player.play(last_moves_in_sea_60)
  player.tab.back()
  expect_hunt(player.tab, "Sea 60", 0, message: went_on)
  expect player.tab.address() == "/" and player.tab.stored(:local, "herring-hunt") is none
}

test "a move that a page would refuse catches it up too" {
  set_time_limit(300s)
  first = partway_through_sea_60()
  second = Player.without_link(:sea(60))
  first.play(last_moves_in_sea_60[..1])
  second.pick(Cell(2, 7))
  expect_hunt(second.tab, "Sea 60", 4, message: as_left("Sea 60"))
  expect second.news() == first.news()
}

test "a finger's first tap is only a preview, and its second catches the page up" {
  set_time_limit(300s)
  first = partway_through_sea_60()
  second = Player.without_link(:sea(60))
  second.tab.click("Dismiss")
  first.play(last_moves_in_sea_60[..3])
  second.tap(Cell(2, 5))
  expect second.news() == "This is only a preview. Tap the same cell again to do it."
  expect_hunt(second.tab, "Sea 60", 3)
  second.tap(Cell(2, 5))
  expect_hunt(second.tab, "Sea 60", 6, message: as_left("Sea 60"))
}

test "a tab that catches up a day later still wins the day that its hunt was begun on" {
  set_time_limit(300s)
  first = partway_through_sea_60()
  second = Player.without_link(:sea(60))
  first.play(last_moves_in_sea_60[..3])
  first.tab.close()
  second.tab.hide()
  wait(24h)
  second.tab.show()
  expect_hunt(second.tab, "Sea 60", 6, message: as_left("Sea 60"))
  expect finish(second, moves: last_moves_in_sea_60[3..]) == (3, ["Streak: 1"])

  // 1 March is day 20878.
  expect second.tab.stored(:local, "herring-seas") == `{"best_by_sea":[[60,3]],"won_days":[20878]}`
}

test "a hunt that was kept before hunts had ids is one hunt in the pages that pick it up" {
  set_time_limit(300s)
  tab = open_blank_tab()
  tab.store(:local, "herring-hunt", kept_without_id)
  tab.visit("/")
  (first, second) = (Player.at(tab, :sea(60)), Player.without_link(:sea(60)))
  expect_hunt(first.tab, "Sea 60", 3, message: as_left("Sea 60"))

  // The hint can't be passed on by the kept hunt, which this replaces.
  Player(:level(1), seed: 4).play([:call])
  first.tab.click("Hint")
  expect finish(second) == (2, [])
  first.play([:call])
  expect_hunt(first.tab, "Sea 60", 0, message: went_on)
}

const kept_without_id = `{"deal":{"ground":{"sea":60},"seed":0},"moves":[`
  + `{"swim":{"column":4,"row":6}},{"swim":{"column":2,"row":7}},`
  + `{"blow":{"column":-1,"row":6}},"call"],"begun_on":20878,"has_had_hint":false}`

test "a page catches up with a hunt that 49 others have followed" {
  set_time_limit(300s)
  first = Player(:level(1), seed: 4, window: small_window)
  first.play([:call])
  second = Player.without_link(:level(1))
  second.tab.hide()
  first.play([:call])
  for _ in 0..49 {
    first.tab.click("Start over")
    first.play([:call])
  }

  second.tab.show()
  expect_hunt(second.tab, "Hunt 1 The Cove", 0, message: went_on)
}

test "damage to the recent hunts never stops play" {
  set_time_limit(300s)
  player = Player(:level(1), seed: 4, window: small_window)
  player.play([:call])
  good = player.tab.stored(:local, "herring-recent") else panic("nothing is saved")
  (damaged, turns) = each(
    (Text("nonsense"), 1),
    (good.replace("[", "[7,"), 1),
    (good.replace(`"moves_made":1`, `"moves_made":999`), 0),
  )

  player.tab.store(:local, "herring-recent", damaged)
  player.tab.reload()
  expect player.turns_taken() == turns
  player.play([:call])
  expect player.turns_taken() == turns + 1
}

// What follows is a model of a browser's pages in The Cove, which knows every hunt outright.

// These win with either seed. The first three are allowed wherever the school is.
const winning_moves: List<Move> = [:call, :swim(Cell(1, 1)), :call, :lunge(Cell(3, 0))]
const winning_seeds = [1, 12]

// A hunt that the page deals at random has no seed here.
data ModelHunt { seed: Int?, moves: Int = 0, has_had_hint: Bool = false }
data ModelPage { hunt: Int, moves: Int }
data Model { hunts: List<ModelHunt> = [], pages: Map<Int, ModelPage> = Map(), kept: Int? = none }

type Step = move | hint | show | start_over | open(seed: Int?)

fn Model.deal(edit self, page: Int, seed: Int?) {
  @pages[page] = ModelPage { hunt: @hunts.size, moves: 0 }
  @hunts.push(ModelHunt { seed })
}

fn Model.pick_up(edit self, page: Int, hunt: Int) -> Text {
  @pages[page] = ModelPage { hunt, moves: @hunts[hunt].moves }
  "Your hunt in The Cove is as you left it."
}

// Whether the step can be taken, and the model could tell what would come of it.
fn Model.allows(self, page: Int, step: Step) -> Bool {
  ModelPage { hunt, moves } = @pages[page]
  match step {
    :move => moves < if @hunts[hunt].seed is none { 3 } else { 4 }
    :hint | :start_over => moves < 4
    :open(none) => @kept is not none
    :open(_) | :show => true
  }
}

// Returns the message that the step brings up, if any.
fn Model.follow(edit self, page: Int, step: Step) -> Text? {
  ModelPage { hunt, moves } = copy @pages[page]
  if step is :move | :hint | :show and moves < @hunts[hunt].moves {
    if @kept == hunt { return @pick_up(page, hunt) }
    @deal(page, none)
    return went_on
  }

  match step {
    :move => {
      @hunts[hunt].moves += 1
      @pages[page].moves += 1
      @kept = if moves + 1 < winning_moves.size { hunt } else { none }
    }
    :hint => @hunts[hunt].has_had_hint = true
    :show => {}
    :start_over => {
      @kept = none
      @deal(page, none)
    }
    :open(seed) => {
      if @kept is some(kept) and (seed is none or seed == @hunts[kept].seed) {
        return @pick_up(page, kept)
      }

      @deal(page, seed)
    }
  }

  none
}

// The turns that a page has taken, and the stars that its ending shows.
fn Model.figures(self, page: Int) -> (Int, Int) {
  ModelPage { hunt, moves } = @pages[page]
  if moves < winning_moves.size { return (moves, 0) }
  (0, if @hunts[hunt].has_had_hint { 2 } else { 3 })
}

fn take_step(player: Player, step: Step, moves_made: Int) {
  match step {
    :move => player.play([winning_moves[moves_made]])
    :hint => player.tab.press("h")
    :show => {
      player.tab.hide()
      player.tab.show()
    }
    :start_over => player.tab.click("Start over")
    :open(none) => player.tab.visit("/")
    :open(some(seed)) => player.tab.visit("/?level=1&seed={seed}")
  }
}

fn random_step(edit rng: random.Rng) -> Step {
  match rng.below(16) {
    0..=6 => :move
    7..=8 => :hint
    9..=10 => :show
    11 => :start_over
    12..=13 => :open(none)
    else => :open(winning_seeds[rng.below(2)])
  }
}

test "whatever is done in three pages, none undoes another's move or hint, or its ending" {
  set_time_limit(600s)
  var rng = random.new(each(10..14)), model = Model {}
  players = List.filled_by(3, _ => Player(:level(1), seed: 1, window: small_window))
  for page in 0..3 { model.deal(page, 1) }

  // They begin by sharing a hunt.
  var steps: List<(Int, Step)> = [(0, :move), (1, :open(none)), (2, :open(none))]
  for _ in 0..30 { steps.push((rng.below(3), random_step(edit rng))) }

  for (page, step) in steps {
    if not model.allows(page, step) { continue }
    take_step(players[page], step, model.pages[page].moves)
    if model.follow(page, step) is some(message) { expect messages(players[page].tab) == [message] }
    for index, player in players {
      expect (player.turns_taken(), player.stars_shown()) == model.figures(index)
    }
  }
}
