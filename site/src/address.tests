// Opening a hunt by its link, and making a link to one.
import test_tabs { css, open_blank_tab, open_tab, wait }
import ./helpers { Player, settle }
import ./rules/cell { Cell }
import ./rules/seas { numbered_sea }

with test_tabs

test "a link opens its sea, unless the sea is bad or a level's link is good" {
  (query, heading) = each(
    ("sea=1", "Sea 1"),
    ("sea=9999", "Sea 9999"),
    ("sea=0", "Hunt 1 The Cove"),
    ("sea=10000", "Hunt 1 The Cove"),
    ("sea=x", "Hunt 1 The Cove"),
    ("sea=60&seed=x", "Sea 60"),
    ("level=3&seed=2&sea=60", "Hunt 3 The Drop-off"),
    ("level=12&seed=2&sea=60", "Sea 60"),
  )

  expect open_tab("/?{query}").texts(css("h2")) == [heading]
}

test "a link to a level that doesn't exist opens the first" {
  expect open_tab("/?level=99&seed=1").texts(css("h2")) == ["Hunt 1 The Cove"]
}

test "starting over keeps the sea, and leaves its link behind" {
  tab = open_tab(each("/?sea=60", "/?sea=60&seed=3"))
  tab.click("Start over")
  expect tab.texts(css("h2")) == ["Sea 60"] and tab.address() == "/"
}

test "a link gives the same sea and school a week later, in a browser that has stars" {
  set_time_limit(300s)
  sea = numbered_sea(60).sea

  // The opening cloud has 15 cells, so seed 15 deals the same school as seed 0.
  (days, seed) = each((0, 0), (7, 0), (0, 15))
  tab = open_blank_tab()
  if days > 0 {
    tab.store(:local, "herring-progress", `{"best_by_name":{"The Cove":3}}`)
  }

  wait(24h * days)
  player = Player.visiting(tab, :sea(60), seed: seed)
  expect player.reads(".breath span") == ["Breath for 14 turns", "0 taken, par 9"]
  expect player.reads(".tools button")[1] == "Curtain ×3"
  expect player.glowing_cells(sea.whale_start) == sea.haunts.keys()

  _ = player.follow_hints(Deal { ground: :sea(60), seed: 0 }.begin())
  expect player.reads("h2") == ["Sea 60 A mouthful of herring"]
  expect player.stars_shown() == 2
  settle()
  expect [2, 3].map(n => player.is_gold(Cell(n, 3), Cell(n + 1, 3))) == [false, true]

  tab.click("Challenge a friend to this school")
  expect tab.copied() is some(link) and link.ends_with("/?sea=60&seed={seed}")
  tab.click("Hunt again")
  expect player.reads("h2") == ["Sea 60"]
}

test "a challenge links to the same school" {
  player = Player(:level(1), seed: 12)
  player.win_in_the_north()
  player.tab.click("Challenge a friend to this school")
  expect player.tab.copied() is some(link) and link.ends_with("/?level=1&seed=12")
}
