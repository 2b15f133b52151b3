import ../deal { LevelNumber }
import ../rules/levels { levels }
import ../salvage { Damage, shuffled_items }

test "whatever bad items are among them, just the levels' good stars are read" (
  stars: List<(LevelNumber, Stars)>,
  bad_stars: List<(LevelNumber, Damage)>,
  seed: Int,
) {
  good = stars.map(((level, won)) => (levels[level - 1].name, won))
  items = shuffled_items(
    good.map(((name, won)) => "\"{name}\":{won}"),
    bad_stars.map(((level, bad)) => "\"{levels[level - 1].name}\":{bad.outside(0, 3)}"),
    seed,
  )

  found = LevelRecord.read("\{\"best_by_name\":\{{items}}}") else panic("the whole record was lost")
  expect found.best_by_name.all((name, won) => good.has((name, won)))
  expect good.all(((name, won)) => found.best_by_name.get(name) is some(best) and best >= won)
}
