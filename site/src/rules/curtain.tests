const whale = Cell(0, 0)

fn behind(middle: Cell) -> Curtain { Curtain { center: whale, middle, blown_on: 0 } }

test "a curtain blocks the far side of its cells, in both directions" {
  curtain = behind(Cell(3, 0))
  expect curtain.separates(Cell(3, 0), Cell(4, 0)) and curtain.separates(Cell(4, 0), Cell(3, 0))
  expect not curtain.separates(Cell(2, 0), Cell(3, 0))
  expect not curtain.separates(Cell(3, 0), Cell(2, 1))
}

test "a curtain is five cells wide" {
  for middle in whale.within(curtain_range).filter(cell => whale.steps_to(cell) >= 2) {
    expect Set.of(behind(middle).borders().map(border => border.0)).size == 5
  }
}

test "on or beside the whale, a curtain closes into a ring" {
  expect behind(whale).borders().size == 6
  expect behind(Cell(0, 1)).borders().size == 18
}

test "the borders that are drawn are just those that block" {
  for middle in whale.within(curtain_range) {
    curtain = behind(middle)
    borders = curtain.borders()
    for a in whale.within(curtain_range + 2) {
      for b in a.neighbors() {
        expect curtain.separates(a, b) == (borders.has((a, b)) or borders.has((b, a)))
      }
    }
  }
}
