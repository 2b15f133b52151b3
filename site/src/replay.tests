import test_tabs { wait }
import ./helpers { Player, settle }

with test_tabs

test "the replay runs from the start, and the slider takes over from it" {
  player = Player(:level(1), seed: 4)
  player.chase_east()
  player.tab.click("Replay the hunt")
  expect player.reads(".replay p") == ["The hunt begins. The cloud has 11 cells."]
  wait(1100ms)
  expect player.reads(".replay p") == ["Turn 1: you call. The cloud has 3 cells."]
  player.tab.type("Move", "2")
  settle()
  expect player.reads(".replay p") == ["Turn 2: you swim. The cloud has 3 cells."]
  expect player.is_gold(Cell(2, 2), Cell(3, 2)) and not player.is_gold(Cell(3, 2), Cell(4, 2))
}

test "hunting again in the middle of a replay starts clean" {
  player = Player(:level(1), seed: 4)
  player.chase_east()
  player.tab.click("Replay the hunt")
  player.tab.click("Hunt again")
  expect player.glowing_cells(Cell(0, 2)) == player.sea.haunts.keys()
  expect player.turns_taken() == 0 and player.news() == helpers.opening(11)
}

test "the replay names each move, and a curtain shares its turn with the move after it" {
  player = Player(:level(3), seed: 7)
  player.play([:swim(Cell(0, 2)), :blow(Cell(1, 2)), :lunge(Cell(1, 2))])
  captions = [0, 1, 2, 3].flat_map(step => {
    player.tab.type("Move", "{step}")
    player.reads(".replay p")
  })

  expect captions == [
    "The hunt begins. The cloud has 14 cells.",
    "Turn 1: you swim. The cloud has 14 cells.",
    "Turn 2: you blow a curtain. The cloud has 14 cells.",
    "Turn 2: you lunge. The cloud has 13 cells.",
  ]
}

test "a catch leaves one cell in the cloud, and a miss takes out the cell that was struck" {
  set_time_limit(120s)
  (seed, cells) = each((4, "1 cell"), (1, "2 cells"))
  player = Player(:level(1), seed: seed)
  player.chase_east()
  expect player.reads(".replay p") == ["Turn 6: you lunge. The cloud has {cells}."]
  player.tab.type("Move", "5")
  expect player.reads(".replay p") == ["Turn 5: you call. The cloud has 3 cells."]
}
