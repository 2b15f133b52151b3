// The stars and the days that the player has won, which the browser keeps.
import json { Json }
import storage
import ./deal { Ground }
import ./rules/calendar { Day, sea_of }
import ./rules/level { Level }
import ./rules/levels { levels }
import ./rules/logbook { Entry, Logbook }
import ./rules/salvage
import ./rules/stars { Stars }

data Progress { best_by_name: Map<Text, Stars> = Map() }
Progress is Json

fn Progress.add(edit self, name: Str, won: Stars) {
  @best_by_name[name] = max(won, @best_by_name.get(name) else 0)
}

// Skips any level's stars that are unreadable or out of range.
fn Progress.read(text: Str) -> Progress? {
  var progress = Progress {}
  for piece in try salvage.pieces<Progress>(text) {
    for name, won in piece.best_by_name { progress.add(name, won) }
  }

  progress
}

live saved = storage.slot("herring-progress", Progress {}, from_text: Progress.read)

// The seas have a slot of their own, which a tab that still has the older page won't overwrite.
live saved_logbook = storage.slot("herring-seas", Logbook(), from_text: Logbook.read)
pub live logbook = @saved_logbook.value

pub fn best(level: Level) -> Stars { @saved.value.best_by_name.get(level.name) else 0 }

pub fn record(level: Level, won: Stars) {
  if won == 0 { return }
  name = level.name
  @saved.change(it => it.add(name, won))
}

pub fn log(entry: Entry) {
  if entry.stars > 0 { @saved_logbook.change(it => it.add(entry)) }
}

// The first level that has no star, or else today's sea.
pub fn first_ground(today: Day) -> Ground {
  index = levels.find_where(level => best(level) == 0) else return :sea(sea_of(today))
  :level(index + 1)
}
