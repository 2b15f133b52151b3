// Random curtains, compared with a second way to find their pieces, which goes by the drawn lines.
import random
import ../rules/levels { levels }
import ./layout { border_between }

// Whether one's line ends where the other's does.
fn do_lines_meet(a: (Cell, Cell), b: (Cell, Cell)) -> Bool {
  (first, second) = (border_between(a.0, a.1), border_between(b.0, b.1))
  [first.0, first.1].any(end => [second.0, second.1].any(other => (end - other).length() < 1.0))
}

fn unbroken_runs(lines: [(Cell, Cell)]) -> List<List<(Cell, Cell)>> {
  var runs = List<List<(Cell, Cell)>>()
  for line in lines {
    var joined: List<(Cell, Cell)> = [line]
    for run in runs {
      if run.any(other => do_lines_meet(line, other)) { joined.extend(run) }
    }

    runs.retain(run => not joined.has(run[0]))
    runs.push(joined)
  }

  runs
}

fn random_curtain(edit rng: random.Rng, sea: Sea, near: Cell) -> Curtain {
  center = rng.choice(near.within(2).filter(cell => sea.water.has(cell))) else near
  middle = rng.choice(center.within(4).filter(cell => sea.water.has(cell))) else center
  Curtain { center, middle, blown_on: 0 }
}

test "each piece that could stop a school has one number, where a school could cross" (seed: u32) {
  set_time_limit(120s)
  var rng = random.new(seed)
  for level in levels {
    sea = level.sea
    curtain = random_curtain(edit rng, sea, sea.water.key_at(rng.below(sea.water.size)))
    later = List.filled_by(rng.below(4), _ => random_curtain(edit rng, sea, curtain.center))
    covered = later.flat_map(it => it.borders()).flat_map(((a, b)) => [(a, b), (b, a)])
    lines = curtain.borders()
      .filter(((a, b)) => (sea.water.has(a) or sea.water.has(b)) and not covered.has((a, b)))

    numbers = countdowns_of(sea, curtain, later, turn: 1)
    expect numbers.all(it => it.turns == 2 and lines.has((it.inner, it.outer)))

    open = lines.filter(((a, b)) => sea.cells().has(a) and sea.cells().has(b))
    if open.is_empty() {
      expect numbers.size == min(lines.size, 1)
      continue
    }

    expect numbers.all(it => open.has((it.inner, it.outer)))
    for run in unbroken_runs(lines).filter(run => run.any(line => open.has(line))) {
      expect numbers.count(it => run.has((it.inner, it.outer))) == 1
    }
  }
}
