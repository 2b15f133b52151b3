import ./rules/levels { levels }
import ./rules/sea { Sea }

fn can_first_call_lose(sea: Sea) -> Bool {
  sea.haunts.any(school => {
    var hunt = Hunt(sea, school, breath: 9, curtains: 0)
    hunt.play(:call)
    hunt.outcome is not none
  })
}

test "wherever the whale begins, a call is recommended just if no school would be lost by it" {
  set_time_limit(120s)
  level = levels[each(0..levels.size)]
  for whale_start in level.sea.water {
    sea = Sea { ..level.sea, whale_start }
    opening = report(none, Hunt(sea, sea.haunts.key_at(0), breath: 9, curtains: 0).position)
    can_lose = can_first_call_lose(sea)
    expect opening.ends_with(" A call from here could lose them.") == can_lose
    expect opening.ends_with(" Call to find out which.") == not can_lose
  }
}

test "a preview promises a safe call only if that call would leave the hunt going on" {
  narrows = levels[4].sea
  var hunt = Hunt(narrows, narrows.haunts.key_at(0), breath: each(2..=5), curtains: 4)
  hunt.play(:call)
  for move in narrows.water.keys().flat_map(cell => [Move.swim(cell), :blow(cell)]) {
    var next = copy hunt
    next.play(move) catch _ { continue }
    if warning(hunt.position, move)?.is_good_news != true { continue }
    next.play(:call)
    expect next.outcome is none
  }
}
