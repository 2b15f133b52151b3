import ./cell { Cell }
import ./sea { Sea }

// A hunt of one turn, which lunges at the end of a channel of three cells.
fn lunge_in(map: Str, school: Int) -> Hunt {
  var hunt = Hunt(Sea.from_map(map), Cell(school, 0), 5, 0)
  hunt.play(:lunge(Cell(2, 0)))
  hunt
}

expect stars_for(lunge_in("W o o", 1), 1, false) == 0
expect stars_for(lunge_in("W o o", 2), 1, false) == 1
expect stars_for(lunge_in("W . o", 2), 0, false) == 2
expect stars_for(lunge_in("W . o", 2), 1, true) == 2
expect stars_for(lunge_in("W . o", 2), 1, false) == 3
