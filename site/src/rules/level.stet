// A level is a sea to hunt in, with a target to beat.
import ./cell { Cell }
import ./hunt { Hunt }
import ./sea { Sea }

// How many turns past par the whale's breath lasts.
const spare_breath = 5

pub data Level {
  name: Text,
  introduction: Text,
  sea: Sea,
  curtains: Int,
  // The most turns that the old whale ever needs here, wherever the school begins.
  par: Int,
}

pub fn Level.breath(self) -> Int { @par + spare_breath }

pub fn Level.begin(self, school: Cell) -> Hunt {
  claim identical(result.position.cloud.sea, @sea)
  claim result.position.curtains_left == @curtains and result.position.breath == @par + 5

  Hunt(@sea, school, @breath(), @curtains)
}
