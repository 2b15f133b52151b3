import test_tabs { TestColor }
import ./helpers { Player, settle }
import ./rules/cell { Cell }

with test_tabs

test "a catch shows the school's real trail" {
  player = Player(:level(1), seed: 4)
  player.chase_east()
  expect player.reads("h2") == ["The Cove A mouthful of herring"]
  expect player.reads("hgroup p") == ["You gambled on one cell of 3, and caught them in 6 turns."]
  settle()
  expect [1, 2, 3, 4].map(n => player.is_gold(Cell(n, 2), Cell(n + 1, 2)))
    == [false, true, true, true]
}

test "until it's over, two hunts that have sounded alike look alike" {
  var looks = List<(Text, List<Cell>, Bool)>()
  for seed in [1, 4] {
    player = Player(:level(1), seed: seed)
    player.tab.click("Call")
    cloud = player.glowing_cells(Cell(0, 2))
    looks.push((player.reads("main").join(""), cloud, player.is_gold(Cell(2, 2), Cell(3, 2))))
    player.tab.close()
  }

  expect looks[0] == looks[1]
}

test "the same moves miss a school that began somewhere else" {
  player = Player(:level(1), seed: 1)
  player.chase_east()
  expect player.reads("h2") == ["The Cove A mouthful of water"]
  expect player.reads("hgroup p") == ["You gambled on one cell of 3, and they were in another."]
}

test "a hunt ends when the school dives, and the sea then takes no more moves" {
  player = Player(:level(3), seed: 1)
  player.tab.click("Call")
  player.tab.click("Call")
  player.pick(Cell(0, 2))
  expect player.reads("h2") == ["The Drop-off Lost to the deep"]
  expect player.reads("hgroup p") == ["Your last call drove them over the edge."]
  expect player.reads(".replay p") == ["Turn 2: you call. The cloud has 5 cells."]
}

test "a hunt ends when the breath runs out" {
  player = Player(:level(1), seed: 4)
  for _ in 0..13 { player.tab.click("Call") }
  expect player.reads(".breath span") == ["Breath for 1 turn", "13 taken, par 9"]
  player.tab.click("Call")
  expect player.reads("hgroup p") == ["After 14 turns, you have to surface hungry."]
}

test "until it's over, no cell or border of the picture gives the school away" {
  set_time_limit(120s)
  var looks = List<List<TestColor>>()
  for seed in [1, 4] {
    player = Player(:level(1), seed: seed)

    // Nothing sways then, so two pictures of the same thing are the same to the pixel.
    player.tab.set_reduced_motion(true)
    player.play([:call, :swim(Cell(0, 3))])
    settle()
    looks.push(player.sea.water.keys().flat_map(cell => {
      [cell, cell.toward(:northeast), cell.toward(:east), cell.toward(:southeast)].map(
        other => player.color_between(cell, other)
      )
    }))

    player.tab.close()
  }

  expect looks[0] == looks[1] and Set.of(looks[0]).size > 10
}

test "a catch in a sea leads to another, and a loss leads nowhere" {
  set_time_limit(120s)
  player = Player(:sea(60), seed: 0)
  while not player.tab.is_visible("Hunt again") { player.tab.press("c") }
  expect player.reads(".onward button") == ["Hunt again"]

  player.tab.click("Hunt again")
  player.catch_unaided(:sea(60))
  player.tab.click("Next hunt")
  expect player.reads("h2") is [heading] and heading.starts_with("Sea ") and heading != "Sea 60"
}
