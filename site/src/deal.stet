// Which hunt is being played. A link can name one, so that a friend can try the same school.
import ./rules/hunt { Hunt }
import ./rules/levels { levels }

// This counts from 1, as the page does.
pub type LevelNumber = Int where 1 <= it <= levels.size

pub data Deal { level: LevelNumber, seed: Int }

pub fn Deal.at_random(level: LevelNumber) -> Deal { Deal { level, seed: Random.below(1_000_000) } }

pub fn Deal.from_query(level: Str?, seed: Str?) -> Deal? {
  Deal { level: try LevelNumber.of(try level?.to_int()), seed: try seed?.to_int() }
}

pub fn Deal.query(self) -> Text { "?level={@level}&seed={@seed}" }

pub fn Deal.begin(self) -> Hunt {
  level = levels[@level - 1]
  level.begin(level.sea.haunts.key_at(@seed.floor_mod(level.sea.haunts.size)))
}

expect Deal.from_query("3", "-17") == Deal { level: 3, seed: -17 }
expect Deal.from_query(each("0", "10", "two"), "5") is none
expect Deal.from_query("3", none) is none
