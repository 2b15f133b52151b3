// The curtains that the old whale thinks of blowing before a call.
import ../call { Call }
import ../cell { Cell }
import ../cloud { Cloud }
import ../curtain { Curtain, curtain_range, curtain_spread }
import ../sea { Sea }

// The curtains that she'd blow just before a call, in order. There may be none.
internal type Net = List<Curtain>

internal fn netted(call: Call, net: [Curtain]) -> Call {
  Call { ..call, curtains: (copy call.curtains) + net }
}

// Whether she could blow this curtain just before a call on this turn.
fn can_blow(sea: Sea, call: Call, turn: Int, curtain: Curtain) -> Bool {
  (curtain.center, curtain.blown_on) == (call.whale, turn)
    and sea.water.has(curtain.middle)
    and call.whale.steps_to(curtain.middle) <= curtain_range
    and not call.curtains.has(curtain)
}

// The curtains that she could blow behind any of these cells.
fn curtains_behind(sea: Sea, call: Call, turn: Int, middles: [Cell]) -> List<Curtain> {
  middles
    .map(middle => Curtain { center: call.whale, middle, blown_on: turn })
    .filter(curtain => can_blow(sea, call, turn, curtain))
}

internal fn herding_nets(cloud: Cloud, call: Call, turn: Int) -> List<Net> {
  claim every net in result { net.is_empty() or can_blow(cloud.sea, call, turn, net[0]) }

  var nets: List<Net> = [[]]
  for curtain in curtains_behind(cloud.sea, call, turn, call.whale.within(curtain_range)) {
    if cloud.cells.any(cell => cell.steps_to(curtain.middle) <= 1) { nets.push([curtain]) }
  }

  nets
}

// The ways to make a call safe with at most this many curtains. One of them has to hold the first
// cell that would dive, so there are only a few to try.
internal fn fences(cloud: Cloud, call: Call, turn: Int, curtains: Int) -> List<Net> {
  claim every net in result { net.is_empty() or can_blow(cloud.sea, call, turn, net[0]) }

  (sea, cells) = (cloud.sea, cloud.cells.keys())
  diver = cells.first_where(cell => call.answer_from(sea, cell).has_dived) else return [[]]
  if curtains <= 0 { return [] }

  var nets = List<Net>()
  for curtain in curtains_behind(sea, call, turn, diver.within(curtain_spread)) {
    safer = netted(call, [curtain])
    if not safer.corners(sea, diver) { continue }
    for rest in fences(cloud, safer, turn, curtains - 1) { nets.push([curtain] + rest) }
  }

  nets
}
