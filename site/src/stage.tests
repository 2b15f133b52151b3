// What the canvas says of the curtains, the whale, the echo and the arrows, read back from its
// pixels. In the Drop-off, the whale begins at (-1,2), and the cells four steps east of it are
// (3,0), (3,1), (3,2), (2,3) and (1,4).
import test_tabs { wait }
import ./helpers { Player, partway_through_sea_60, settle }
import ./picture/layout { border_between, center_of }
import ./rules/call { Echo }
import ./rules/curtain { Curtain }
import ./rules/position { Move }

with test_tabs

// Each border of the water once, in reading order.
fn borders(player: Player) -> List<(Cell, Cell)> {
  water = player.sea.water
  water.keys().flat_map(cell => {
    others = cell.neighbors()
      .filter(it => not water.has(it) or (it.row, it.column) > (cell.row, cell.column))
    others.map(other => (cell, other))
  })
}

// The borders that have a line of bubbles. It looks to each side of the middle, where arrows go.
fn bubbling_borders(player: Player) -> List<(Cell, Cell)> {
  settle()
  borders(player).filter(((a, b)) => {
    (start, end) = border_between(a, b)
    [0.2, 0.8].all(share => {
      color = player.color_at(start.toward(end, share))
      color.r > 110 and color.b > 160
    })
  })
}

fn is_lit(player: Player, center: Point, x: F64, y: F64) -> Bool {
  player.color_at(center + Point { x, y }).g > 100
}

// A badge is a dark disc with a bright rim.
fn has_badge(player: Player, center: Point) -> Bool {
  [(1.0, 0.0), (-1.0, 0.0), (0.0, 1.0), (0.0, -1.0)].all(((x, y)) => {
    is_lit(player, center, 17.0 * x, 17.0 * y) and not is_lit(player, center, 13.0 * x, 13.0 * y)
  })
}

// Tells 1, 2 and 3 from each other and from other digits, by where their strokes are.
fn digit_at(player: Player, center: Point) -> Int? {
  stem = is_lit(player, center, 0.0, -3.0)
  upper_right = is_lit(player, center, 3.5, -3.5)
  left = is_lit(player, center, -4.0, -0.5)
  lower_left = is_lit(player, center, -2.5, 4.0)
  lower_right = is_lit(player, center, 3.8, 3.0)
  match (stem, upper_right, left, lower_left, lower_right) {
    (true, false, false, _, false) => 1
    (false, true, false, true, false) => 2
    (false, true, false, _, true) => 3
    else => none
  }
}

// Each countdown on the canvas, with the border that it's on.
fn numbered_borders(player: Player) -> List<((Cell, Cell), Int?)> {
  settle()
  borders(player).filter_map(((a, b)) => {
    center = center_of(a).toward(center_of(b), 0.5)
    if has_badge(player, center) { ((a, b), digit_at(player, center)) } else { none }
  })
}

// The same, with just the cell that each is beside.
fn countdowns(player: Player) -> List<(Cell, Int?)> {
  numbered_borders(player).map(((border, digit)) => (border.0, digit))
}

test "a curtain counts down from three, by calls and swims alike, and then it's gone" {
  set_time_limit(180s)
  player = Player(:level(3), seed: 7)
  player.play([:blow(Cell(3, 2))])
  expect countdowns(player) == [(Cell(3, 0), 3)]
  player.play([:call])
  expect countdowns(player) == [(Cell(3, 0), 2)]
  player.play([:swim(Cell(0, 2))])
  expect countdowns(player) == [(Cell(3, 0), 1)]
  player.play([:call])
  expect countdowns(player).is_empty() and bubbling_borders(player).is_empty()
}

test "a new curtain doesn't hide the countdown of one that's about to burst" {
  set_time_limit(180s)
  player = Player(:level(3), seed: 7)
  player.play([:blow(Cell(3, 2)), :call, :call])

  // This one covers all of the first but the part behind (1,4). A preview shows the same.
  player.press_key_for(:blow(Cell(3, 1)))
  player.hover(Cell(3, 1))
  expect countdowns(player) == [(Cell(3, 0), 3), (Cell(1, 4), 1)]
  player.pick(Cell(3, 1))
  expect countdowns(player) == [(Cell(3, 0), 3), (Cell(1, 4), 1)]
}

test "an older curtain's countdown is on the part that will open, and not on a stub against rock" {
  set_time_limit(180s)
  player = Player(:level(4), seed: 7)

  // Here the 3 falls between two whole pixels, which would blur the gaps that it's read by.
  player.tab.resize(1280, 800, pixel_ratio: 2.0)

  // These make one line down past Seal Rock. The first is its south end, and a stub on the rock.
  player.play([:blow(Cell(0, 5)), :swim(Cell(0, 2)), :blow(Cell(3, 2))])
  expect countdowns(player) == [(Cell(3, 0), 3), (Cell(0, 5), 2)]
}

// Opens a level at two pixels to one, where no digit is blurred.
fn sharp_player(level: Int) -> Player {
  player = Player(:level(level), seed: 0)
  player.tab.resize(1280, 800, pixel_ratio: 2.0)
  player
}

// The older curtain is cut into a northern and a southern piece, and the newer one is whole.
fn expect_cut_curtain(player: Player, older: Int, newer: Int) {
  numbers = numbered_borders(player)
  expect numbers.size == 3 and numbers.has(((Cell(1, 0), Cell(2, 0)), older))
  southern = [
    (Cell(1, 1), Cell(2, 1)), (Cell(2, 1), Cell(1, 2)),
    (Cell(1, 2), Cell(2, 2)), (Cell(1, 2), Cell(1, 3)),
  ]

  expect southern.count(border => numbers.has((border, older))) == 1
  curtain = Curtain { center: Cell(1, 2), middle: Cell(1, 1), blown_on: 1 }
  expect numbers.count((((a, b), digit)) => digit == newer and curtain.separates(a, b)) == 1
}

test "each piece of a curtain that a newer one has cut wears its number" {
  set_time_limit(300s)
  player = sharp_player(3)
  player.play([:blow(Cell(1, 0)), :swim(Cell(1, 2))])
  player.press_key_for(:blow(Cell(1, 1)))
  player.hover(Cell(1, 1))
  expect_cut_curtain(player, older: 2, newer: 3)
  player.pick(Cell(1, 1))
  expect_cut_curtain(player, older: 2, newer: 3)
  player.play([:swim(Cell(0, 2))])
  expect_cut_curtain(player, older: 1, newer: 2)

  // This swim would burst the older curtain, so both of its numbers are left off.
  player.hover(Cell(-1, 2))
  expect countdowns(player).map(it => it.1) == [2]

  // These calls drive the school into the deep, and the replay goes back to the second curtain.
  player.play([:call, :call, :call, :call])
  player.tab.type("Move", "3")
  expect_cut_curtain(player, older: 2, newer: 3)
}

test "each piece of a curtain that rock has cut wears its number, and so does its preview" {
  set_time_limit(180s)
  player = sharp_player(4)
  player.press_key_for(:blow(Cell(0, 4)))
  if each("preview", "blow") == "blow" { player.pick(Cell(0, 4)) } else { player.hover(Cell(0, 4)) }

  numbers = numbered_borders(player)
  expect numbers.size == 2 and numbers.has(((Cell(2, 1), Cell(1, 2)), 3))
  southern = [
    (Cell(0, 4), Cell(0, 5)), (Cell(-1, 5), Cell(0, 5)),
    (Cell(-1, 5), Cell(-1, 6)), (Cell(-2, 6), Cell(-1, 6)),
  ]

  expect southern.count(border => numbers.has((border, 3))) == 1
}

test "bubbles are painted on just the borders that a curtain closes" {
  set_time_limit(180s)
  player = Player(:level(3), seed: 7)
  player.play([:blow(Cell(2, 2))])
  expect bubbling_borders(player) == [
    (Cell(2, 0), Cell(3, -1)), (Cell(2, 0), Cell(3, 0)), (Cell(3, 0), Cell(2, 1)),
    (Cell(2, 1), Cell(3, 1)), (Cell(3, 1), Cell(2, 2)), (Cell(2, 2), Cell(3, 2)),
    (Cell(2, 2), Cell(2, 3)), (Cell(1, 3), Cell(2, 3)), (Cell(1, 3), Cell(1, 4)),
    (Cell(0, 4), Cell(1, 4)), (Cell(0, 4), Cell(0, 5)),
  ]
}

// A replay also shows the real school, which here is at (3,2), and lights up the cells round it.
fn curtains_and_cloud(player: Player, whale: Cell) -> (List<(Cell, Int?)>, List<Cell>) {
  (countdowns(player), player.glowing_cells(whale).filter(cell => cell.steps_to(Cell(3, 2)) > 1))
}

test "the replay shows each step's curtains and cloud as they were when it was played" {
  set_time_limit(300s)
  player = Player(:level(3), seed: 7)
  whale = Cell(0, 2)
  var seen = List<(List<(Cell, Int?)>, List<Cell>)>()
  for move in [Move.swim(whale), :blow(Cell(3, 2)), :call] {
    player.play([move])
    seen.push(curtains_and_cloud(player, whale))
  }

  // The last of these calls drives the school into the deep.
  player.play([:call, :call, :call, :call, :call])
  expect seen[0] != seen[1] and seen[1].0 != seen[2].0 and seen[1].1 != seen[2].1
  for step in reverse 1..=3 {
    player.tab.type("Move", "{step}")
    expect curtains_and_cloud(player, whale) == seen[step - 1]
  }
}

// Outside the opening cloud, and before any call, only the whale lights up the middle of a cell.
fn cells_with_whale(player: Player) -> List<Cell> {
  settle()
  player.sea.water.keys()
    .filter(cell => not player.sea.haunts.has(cell) and player.color_at(center_of(cell)).r > 40)
}

test "the whale is drawn in just its own cell, as it's played and in the replay" {
  set_time_limit(180s)
  player = Player(:level(1), seed: 4)
  route = [Cell(0, 2), Cell(-1, 3), Cell(0, 1), Cell(1, 2)]
  for step, cell in route {
    if step > 0 { player.play([:swim(cell)]) }
    expect cells_with_whale(player) == [cell]
  }

  player.play([:lunge(Cell(3, 0))])
  for step, cell in route {
    player.tab.type("Move", "{step}")
    expect cells_with_whale(player) == [cell]
  }
}

// Looks along the word that floats over the whale at its start. It returns the echoes whose colors
// are there, and the word's width.
fn word_over_whale(player: Player) -> (Set<Echo>, Int) {
  var echoes = Set<Echo>(), inked = List<Int>()
  for x in -80..=80 by 2 {
    color = player.color_at(center_of(player.sea.whale_start) + Point { x: F64(x), y: -50.0 })
    echoes.add(match (color.r, color.g, color.b) {
      (255, 196, 92) => :near
      (84, 230, 190) => :middling
      (134, 150, 255) => :far
      else => continue
    })

    inked.push(x)
  }

  (echoes, (inked.last() else 0) - (inked.first() else 0))
}

// The word after the Drop-off's first call.
fn word_after_call(seed: Int) -> (Set<Echo>, Int) {
  player = Player(:level(3), seed: seed)
  player.tab.set_frame_rate(4)
  player.play([:call])
  wait(1s)
  word = word_over_whale(player)
  player.tab.close()
  word
}

test "the word that floats up from a call has its echo's color and length" {
  set_time_limit(180s)
  (near, middling, far) = (word_after_call(5), word_after_call(7), word_after_call(8))
  expect [near.0.keys(), middling.0.keys(), far.0.keys()] == [[:near], [:middling], [:far]]
  expect far.1 < near.1 < middling.1
}

test "a hunt that comes back has its whale, its cloud and its curtain's countdown" {
  set_time_limit(300s)
  player = partway_through_sea_60()
  player.tab.resize(1280, 800, pixel_ratio: 2.0)
  cloud = [Cell(3, 3), Cell(4, 3), Cell(1, 4), Cell(-1, 6), Cell(-2, 7), Cell(-2, 8)]
  numbers = numbered_borders(player)
  expect numbers.map(it => it.1) == [2]
  for _ in 0..2 {
    player.tab.reload()

    // The whale's tail lies over the top of (2,8), so that cell is judged by its middle.
    expect player.glowing_cells(Cell(2, 7)).filter(cell => cell != Cell(2, 8)) == cloud
    expect player.color_at(center_of(Cell(2, 8))).g < 50
    expect cells_with_whale(player).filter(cell => not cloud.has(cell)) == [Cell(2, 7)]
    expect numbered_borders(player) == numbers
  }
}

test "a hunt that comes back doesn't show its last call again" {
  set_time_limit(120s)
  player = Player(:level(3), seed: 7)
  player.tab.set_frame_rate(4)
  player.play([:call])
  wait(1s)
  expect word_over_whale(player).0.keys() == [:middling]
  player.tab.reload()
  expect player.turns_taken() == 1
  for _ in 0..4 {
    wait(500ms)
    expect word_over_whale(player).0.is_empty()
  }
}

test "an arrow shows where a cell would flee, and a ring that it's cornered" {
  player = Player(:level(1), seed: 0)
  settle()
  expect player.color_between(Cell(2, 1), Cell(3, 0)).r > 180
  expect player.color_between(Cell(3, 2), Cell(4, 1)).r < 100
  ring = player.color_at(center_of(Cell(3, 0)) + Point { x: 38.0 })
  expect ring.g > 200 and ring.r < 110
}

test "with reduced motion, a call's result is drawn at once" {
  player = Player(:level(1), seed: 4)
  player.tab.set_reduced_motion(true)
  player.tab.set_frame_rate(10)
  wait(1s)
  player.tab.click("Call")
  wait(200ms)
  expect player.color_between(Cell(3, 2), Cell(4, 2)).r > 180
}
