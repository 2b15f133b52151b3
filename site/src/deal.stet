// Which hunt is being played. A link can name one, so that a friend can try the same school.
import json { Json }
import ./rules/calendar { Day, sea_of }
import ./rules/hunt { Hunt }
import ./rules/level { Level }
import ./rules/levels { levels }
import ./rules/listing { SeaNumber, last_sea }
import ./rules/seas { numbered_sea }

// This counts from 1, as the page does.
pub type LevelNumber = Int where 1 <= it <= levels.size

// Where a hunt takes place.
pub type Ground = level(LevelNumber) | sea(SeaNumber)
Ground is Json

pub fn level_of(ground: Ground) -> Level {
  match ground {
    :level(number) => levels[number - 1]
    :sea(number) => numbered_sea(number)
  }
}

// Where "Next hunt" leads. After a sea it's any other, each as likely as the rest.
pub fn Ground.next(self, today: Day) -> Ground {
  claim if self is :sea(number) { result is :sea(other) and other != number }

  match self {
    :level(number) if number < levels.size => :level(number + 1)
    :level(_) => :sea(sea_of(today))
    :sea(number) => :sea((number + Random.below(last_sea - 1)) % last_sea + 1)
  }
}

pub data Deal { ground: Ground, seed: Int }
Deal is Json

pub fn Deal.at_random(ground: Ground) -> Deal { Deal { ground, seed: Random.below(1_000_000) } }

// A level's link needs a seed, and wins over a sea's, which doesn't.
pub fn Deal.from_query(level: Str?, sea: Str?, seed: Str?) -> Deal? {
  given_seed = seed?.to_int()
  if level?.to_int() is some(it)
      and LevelNumber.of(it) is some(number)
      and given_seed is some(given) {
    return Deal { ground: :level(number), seed: given }
  }

  ground = Ground.sea(try SeaNumber.of(try sea?.to_int()))
  if given_seed is some(given) { Deal { ground, seed: given } } else { Deal.at_random(ground) }
}

// Whether a page that's opened with this query should pick up a hunt of this deal. It should unless
// the query is a link to another place, or names another seed.
pub fn Deal.suits_query(self, level: Str?, sea: Str?, seed: Str?) -> Bool {
  linked = Deal.from_query(level, sea, seed) else return true
  linked.ground == @ground and (linked.seed == @seed or seed?.to_int() is none)
}

pub fn Deal.query(self) -> Text {
  match @ground {
    :level(number) => "?level={number}&seed={@seed}"
    :sea(number) => "?sea={number}&seed={@seed}"
  }
}

pub fn Deal.begin(self) -> Hunt {
  level = level_of(@ground)
  level.begin(level.sea.haunts.key_at(@seed.floor_mod(level.sea.haunts.size)))
}

expect Deal.from_query("3", none, "-17") == Deal { ground: :level(3), seed: -17 }
expect Deal.from_query(each("0", "10", "two"), none, "5") is none
expect Deal.from_query("3", none, none) is none
