// Has the old whale try a sea, to find out if it's fit to have a number.
import /site/src/rules/hunt { Hunt }
import /site/src/rules/level { Level }
import /site/src/rules/old_whale/old_whale

// Whether the hints catch every school for sure, with no guess, and the longest hunt takes par.
pub fn is_fair(level: Level) -> Bool { longest_hunt(level) == level.par }

// Whether with no curtains, the hints would make a sure catch within par for at most half.
pub fn needs_curtains(level: Level) -> Bool {
  hunts = follow_hints(Level { ..level, curtains: 0 }, takes_guesses: true)
  2 * hunts.count(is_sure_catch) <= level.sea.haunts.size
}

pub fn has_fitting_size(level: Level) -> Bool { 30 <= level.sea.water.size <= 61 }

// The most turns that the hints need. It's none unless they catch every school for sure within par.
pub fn longest_hunt(level: Level) -> Int? {
  hunts = follow_hints(level, takes_guesses: false)
  if hunts.all(is_sure_catch) { hunts.map(hunt => hunt.position.turn).max() } else { none }
}

fn is_sure_catch(hunt: Hunt) -> Bool {
  hunt.outcome == :caught and hunt.cloud_before_last_move().is_sure()
}

// A hunt for each school, played by the hints until it ends, they stop, or par is reached. She's
// asked once for all the hunts that look alike.
fn follow_hints(level: Level, takes_guesses: Bool) -> List<Hunt> {
  var hunts = level.sea.haunts.map(haunt => level.begin(haunt))
  var waiting: List<List<Int>> = [List.filled_by(hunts.size, i => i)]
  while waiting.pop() is some(alike) {
    position = copy hunts[alike[0]].position
    if hunts[alike[0]].outcome is not none or position.turn >= level.par { continue }
    advice = old_whale.advise(position) else continue
    if advice.is_guess and not takes_guesses { continue }
    for i in alike {
      hunts[i].play(advice.move) catch _ { panic("her advice is always allowed") }
    }

    var groups = List<List<Int>>()
    for i in alike {
      if groups.find_where(group => hunts[group[0]].position == hunts[i].position) is some(at) {
        groups[at].push(i)
      } else {
        groups.push([i])
      }
    }

    waiting.append(groups)
  }

  hunts
}
