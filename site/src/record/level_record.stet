// The levels' half of the player's record: each one's best stars, under its name.
import json { Json }
import ../rules/level { Level }
import ../rules/stars { Stars, keep_better }
import ../salvage

pub type LevelRecord { best_by_name: Map<Text, Stars> = Map() }
pub LevelRecord is Json

pub fn LevelRecord.new() -> LevelRecord { LevelRecord {} }

// Skips any item that's unreadable or out of range.
pub fn LevelRecord.read(text: Str) -> LevelRecord? {
  var found = LevelRecord()
  for item in try salvage.good_items<LevelRecord>(text) {
    for name, stars in item.best_by_name { keep_better(edit found.best_by_name, name, stars) }
  }

  found
}

pub fn LevelRecord.best_stars(self, level: Level) -> Stars { @best_by_name.get(level.name) else 0 }

pub fn LevelRecord.add(edit self, level: Level, stars: Stars) {
  keep_better(edit @best_by_name, level.name, stars)
}
