// The stars and the days that the player has won, which the browser keeps.
import storage
import ../deal { Ground }
import ../outing { Outing }
import ../rules/calendar { Day, sea_of }
import ../rules/levels { levels }
import ../rules/stars { Stars }
import ./level_record { LevelRecord }
import ./sea_record { SeaRecord }

// It's saved in two halves, so that a tab that still has the page from before there were seas won't
// overwrite theirs.
live level_half = storage.slot("herring-progress", LevelRecord(), from_text: LevelRecord.read)
live sea_half = storage.slot("herring-seas", SeaRecord(), from_text: SeaRecord.read)

pub fn best_stars(ground: Ground) -> Stars {
  match ground {
    :level(number) => @level_half.value.best_stars(levels[number - 1])
    :sea(number) => @sea_half.value.best_stars(number)
  }
}

pub fn streak(today: Day) -> Int { @sea_half.value.streak(today) }

// Adds what a hunt has won. Only a catch has a star, and nothing is saved for any other.
pub fn add(outing: Outing, stars: Stars) {
  if stars == 0 { return }
  match outing.deal.ground {
    :level(number) => @level_half.change(it => it.add(levels[number - 1], stars))
    :sea(number) => @sea_half.change(it => it.add(number, stars, outing.won_day()))
  }
}

// The first level that has no star, or else today's sea.
pub fn first_ground(today: Day) -> Ground {
  for number in 1..=levels.size {
    if best_stars(:level(number)) == 0 { return :level(number) }
  }

  :sea(sea_of(today))
}
