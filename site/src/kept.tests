// Picking up a hunt where it was left. stage.tests reads one back from the canvas.
import test_tabs { BrowserTab, css, open_blank_tab, open_tab, wait }
import ./helpers {
  Player, as_left, expect_hunt, finish, first_moves_in_sea_60, last_moves_in_sea_60, messages,
  partway_through_sea_60, settle, small_window,
}
import ./rules/cell { Cell }
import ./rules/position { Move }

with test_tabs

fn expect_afresh(tab: BrowserTab, heading: Str, par: Int = 9) {
  expect_hunt(tab, heading, 0, par: par)
  expect tab.has_text(css(".news"), "The school hides")
}

fn expect_back_in_sea_60(player: Player) {
  expect messages(player.tab) == ["Your hunt in Sea 60 is as you left it."]
  expect player.news() == "The echo was middling. They're in one of 6 cells."
  expect player.reads(".breath span") == ["Breath for 11 turns", "3 taken, par 9"]
  expect player.reads(".tools button")[1] == "Curtain ×2"
}

test "a hunt comes back after each reload, with a message that passes" {
  set_time_limit(180s)
  player = partway_through_sea_60()
  expect messages(player.tab).is_empty()
  for _ in 0..2 {
    player.tab.reload()
    expect_back_in_sea_60(player)
  }

  wait(6s)
  expect messages(player.tab).is_empty()
}

test "a hunt that comes back has its whole replay and its link, and is dropped at its end" {
  set_time_limit(180s)
  partway_through_sea_60().tab.close()
  player = Player.without_link(:sea(60))
  tab = player.tab
  player.play(last_moves_in_sea_60)
  expect player.reads("hgroup p") == ["You knew just where they were, and caught them in 9 turns."]
  expect player.stars_shown() == 3 and tab.value("Move") == "10"
  expect tab.stored(:local, key) is none
  settle()
  expect [2, 3].map(n => player.is_gold(Cell(n, 3), Cell(n + 1, 3))) == [false, true]

  deeds = List.filled_by(11, step => {
    tab.type("Move", "{step}")
    Text(player.reads(".replay p")[0].cut('.').0)
  })

  expect deeds == [
    "The hunt begins", "Turn 1: you swim", "Turn 2: you swim", "Turn 3: you blow a curtain",
    "Turn 3: you call", "Turn 4: you swim", "Turn 5: you call", "Turn 6: you swim",
    "Turn 7: you call", "Turn 8: you swim", "Turn 9: you lunge",
  ]

  tab.click("Challenge a friend to this school")
  expect tab.copied() is some(link) and link.ends_with("/?sea=60&seed=0")
  tab.visit("/")
  expect_afresh(tab, "Hunt 1 The Cove")
}

test "another link opens afresh, and leaves the kept hunt for a link to it" {
  set_time_limit(180s)
  player = partway_through_sea_60()
  others = [
    ("sea=60&seed=15", "Sea 60", 9),
    ("sea=61", "Sea 61", 12),
    ("level=3&seed=0", "Hunt 3 The Drop-off", 11),
  ]

  for (query, heading, par) in others {
    player.tab.visit("/?{query}")
    expect_afresh(player.tab, heading, par: par)
  }

  // A move that's refused is no move.
  Player.at(player.tab, :level(3)).pick(Cell(5, 2))
  expect player.news() == "That's out of reach. You can go two steps, through water."

  for query in ["sea=60", "sea=60&seed=x", "sea=0"] {
    player.tab.visit("/?{query}")
    expect_back_in_sea_60(player)
  }
}

fn pick_the_narrows(tab: BrowserTab) {
  tab.click("Hunts")
  tab.click("The Narrows, 0 stars")
}

test "a hunt is kept from its first move, which may be a curtain, until another is started" {
  set_time_limit(180s)
  tab = open_tab("/")
  pick_the_narrows(tab)
  tab.reload()
  expect_afresh(tab, "Hunt 1 The Cove")

  pick_the_narrows(tab)
  player = Player.at(tab, :level(5))
  player.play([:blow(Cell(5, 2))])
  news = player.news()
  tab.reload()
  expect messages(tab) == ["Your hunt in The Narrows is as you left it."]
  expect player.reads(".breath span")[1] == "0 taken, par 9"
  expect player.reads(".tools button")[1] == "Curtain ×3"
  expect player.news() == news and news.starts_with("A curtain rises")

  tab.click("Start over")
  tab.reload()
  expect_afresh(tab, "Hunt 1 The Cove")
}

test "a hunt that comes back and is lost begins afresh from its link" {
  set_time_limit(180s)
  player = Player(:level(3), seed: 0)
  player.play([:call, :call])
  player.tab.reload()
  expect player.news() == "The echo was far. They're in one of 5 cells."
  player.play([:call])
  expect player.reads("h2") == ["The Drop-off Lost to the deep"]
  player.tab.reload()
  expect_afresh(player.tab, "Hunt 3 The Drop-off", par: 11)
}

test "the hunt that was last moved in is kept, and open tabs keep their own" {
  set_time_limit(180s)
  first = partway_through_sea_60()
  second = Player(:level(1), seed: 4)
  second.play([:call])
  expect_hunt(first.tab, "Sea 60", 3)
  third = Player.without_link(:level(1))
  expect_hunt(third.tab, "Hunt 1 The Cove", 1, message: as_left("The Cove"))

  first.play([:swim(Cell(2, 5))])
  expect_hunt(second.tab, "Hunt 1 The Cove", 1)
  expect_hunt(third.tab, "Hunt 1 The Cove", 1, message: as_left("The Cove"))
  expect_hunt(open_tab("/"), "Sea 60", 4, message: as_left("Sea 60"))
}

test "a hunt with a seed that a float can't hold comes back by its link" {
  set_time_limit(180s)
  seed = each(Int.min_value(), 9_007_199_254_740_993, Int.max_value())
  player = Player(:level(1), seed: seed, window: small_window)
  player.play([:call])
  player.tab.reload()
  expect player.turns_taken() == 1
}

test "a damaged hunt is ignored, and costs no star" {
  set_time_limit(300s)
  player = partway_through_sea_60()
  tab = player.tab
  tab.store(:local, "herring-progress", `{"best_by_name":{"The Cove":1}}`)
  good = tab.stored(:local, key) else panic("nothing is kept")
  damaged: List<Text> = [
    "nonsense",
    "",
    "null",
    "[".repeat(100_000),
    good.first_bytes(good.size - 1),
    good.replace(`"column":2,"row":7`, `"column":3,"row":5`),
    good.replace(`"column":2,`, `"column":32768,`),
    good.replace(`"sea":60`, `"sea":10000`),
    good.replace(`"sea":60`, `"level":10`),
    good.replace(`"begun_on":`, `"begun_on":999`),
    good.replace("has_had_hint", "hint"),
    good.replace(`"call"`, `"call",`.repeat(100_000) + `"call"`),
  ]

  for text in damaged {
    tab.store(:local, key, text)
    tab.visit("/")
    expect_afresh(tab, "Hunt 2 First Bubbles")
    tab.click("Hunts")
    expect tab.is_visible("The Cove, 1 star")
  }

  tab.store(:local, key, good)
  tab.visit("/")
  expect_back_in_sea_60(player)
}

test "with no room to keep a move, play goes on, and the hunt doesn't come back without it" {
  set_time_limit(180s)
  player = partway_through_sea_60()
  player.tab.set_storage_full(true)
  player.play(last_moves_in_sea_60[..2])
  expect_hunt(player.tab, "Sea 60", 5)
  expect_afresh(open_tab("/"), "Hunt 1 The Cove")

  player.tab.set_storage_full(false)
  player.play(last_moves_in_sea_60[2..3])
  expect_hunt(open_tab("/"), "Sea 60", 6, message: as_left("Sea 60"))
}

test "a hint still costs the third star and the day after a reload, whenever it was asked for" {
  set_time_limit(300s)
  moves_before_hint = each(0, 2, 4)
  player = Player(:sea(60), seed: 0)
  player.play(first_moves_in_sea_60[..moves_before_hint])
  player.tab.press("h")
  player.play(first_moves_in_sea_60[moves_before_hint..])
  player.tab.reload()
  expect_back_in_sea_60(player)
  expect finish(player) == (2, [])
}

test "when the old whale sees no way, that isn't kept as a hint" {
  set_time_limit(120s)
  player = Player(:level(1), seed: 0)
  player.play(List.filled(13, Move.call))
  player.tab.click("Hint")
  expect player.news() == "The old whale sees no way from here. Play on, or start over."
  for name in ["herring-hunt", "herring-recent"] {
    expect player.tab.stored(:local, name) is some(text) and text.contains(`"has_had_hint":false`)
  }
}

test "with no room to keep a hint, the hunt doesn't come back without it" {
  set_time_limit(180s)
  player = partway_through_sea_60()
  player.tab.set_storage_full(true)
  player.tab.press("h")
  player.tab.reload()
  expect_afresh(player.tab, "Sea 60")
}

// Players' browsers hold texts like these. If this fails, mend the code and not the texts.
test "all five saved texts still open, and the seas' is written back in the same form" {
  set_time_limit(180s)
  tab = open_blank_tab()
  tab.store(:local, "herring-progress", `{"best_by_name":{"The Cove":1,"The Narrows":2}}`)
  tab.store(:local, "herring-seas", `{"best_by_sea":[[59,3]],"won_days":[20877]}`)
  tab.store(:local, "herring-sound", "false")
  hunt = `{"id":"a","deal":{"ground":{"sea":60},"seed":0},"moves":[{"swim":{"column":4,"row":6}},`
    + `{"swim":{"column":2,"row":7}},{"blow":{"column":-1,"row":6}},"call"],"begun_on":20878,`
    + `"has_had_hint":false}`
  tab.store(:local, "herring-hunt", hunt)
  tab.store(:local, "herring-recent", `{"marks":[{"id":"a","moves_made":4,"has_had_hint":true}]}`)

  tab.visit("/")
  player = Player.at(tab, :sea(60))
  expect_back_in_sea_60(player)
  expect player.reads("h2") == ["Sea 60"] and tab.is_visible("Unmute")
  tab.click("Hunts")
  expect tab.is_visible("The Cove, 1 star") and tab.is_visible("The Narrows, 2 stars")
  expect player.reads(".today .streak") == ["Streak: 1"]
  tab.press("escape")

  expect finish(player) == (2, [])
  expect tab.stored(:local, "herring-hunt") is none
  expect tab.stored(:local, "herring-seas") == `{"best_by_sea":[[59,3],[60,2]],"won_days":[20877]}`
}
