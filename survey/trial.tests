import /site/src/rules/levels { levels }
import /site/src/rules/sea { Sea }

test "a level is fair at its own par, and at no other" {
  level = levels[each(0, 2, 4)]
  expect [-1, 0, 1].map(more => is_fair(Level { ..level, par: level.par + more }))
    == [false, true, false]
}

test "a sea where she'd have to guess isn't fair" {
  level = Level { ..levels[0], sea: Sea.from_map("~ o W o ~"), curtains: 0 }
  expect longest_hunt(level) is none
}

test "Seal Rock doesn't need its curtains, and The Outer Bank does" {
  set_time_limit(120s)
  expect not needs_curtains(levels[3]) and needs_curtains(levels[8])
}
