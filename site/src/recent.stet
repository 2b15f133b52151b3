// How far each of the latest hunts has come, in whichever page. A page goes by this to tell that
// it's behind, even when its hunt has ended or is no longer the kept one.
import json { Json }
import ./salvage

const most_hunts = 50

// As much of an Outing as another page needs to know.
pub data Mark { id: Text, moves_made: Int, has_had_hint: Bool }
Mark is Json

// The hunt that was last moved in comes last.
pub type Recent { marks: List<Mark> = [] }
pub Recent is Json { is_saved = true }

pub fn Recent.new() -> Recent { Recent {} }

// Skips any mark that's unreadable.
pub fn Recent.read(text: Str) -> Recent? {
  Recent { marks: (try salvage.good_items<Recent>(text)).flat_map(item => item.marks) }
}

// Whether a page that has this many moves of the hunt is behind. Only a page that isn't can move,
// so a hunt has one line of moves, and counting them is enough.
pub fn Recent.is_ahead_of(self, id: Str, moves_made: Int) -> Bool {
  @marks.any(mark => mark.id == id and mark.moves_made > moves_made)
}

pub fn Recent.has_hint_in(self, id: Str) -> Bool {
  @marks.any(mark => mark.id == id and mark.has_had_hint)
}

pub fn Recent.add_move(edit self, moved: Mark) {
  // Every page that hasn't seen the move is now behind, and the one that made it isn't.
  claim every seen: Int { @is_ahead_of(moved.id, seen) == (seen < moved.moves_made) }

  // A move wipes out no hint, even one that its page hadn't heard of.
  claim @has_hint_in(moved.id) == (moved.has_had_hint or (old self).has_hint_in(moved.id))

  // The latest 49 of the other hunts stay as they were.
  spec others = old @marks.filter(mark => mark.id != moved.id)
  claim @marks.size >= 1 and @marks[..@marks.size - 1] == others[max(others.size - 49, 0)..]

  has_had_hint = moved.has_had_hint or @has_hint_in(moved.id)
  @marks.retain(mark => mark.id != moved.id)
  @marks.push(Mark { ..moved, has_had_hint })
  if @marks.size > most_hunts { @marks.remove_range(0, @marks.size - most_hunts) }
}

// A hint isn't a move, so it makes no hunt more recent. A hunt with moves but no mark is older than
// all that have one: it was kept before there were marks, or fifty others have followed it.
pub fn Recent.add_hint(edit self, id: Str) {
  claim if old @marks.size < 50 or old @marks.any(mark => mark.id == id) { @has_hint_in(id) }

  // It costs no other hunt its third star, wipes out no hint, and puts no page behind or ahead.
  claim every other: Text {
    other == id or @has_hint_in(other) == (old self).has_hint_in(other)
  }

  claim every hunt: Text {
    every seen: Size {
      @is_ahead_of(hunt, seen) == (old self).is_ahead_of(hunt, seen)
    }
  }

  if @marks.find_where(mark => mark.id == id) is some(index) {
    @marks[index].has_had_hint = true
  } else if @marks.size < most_hunts {
    @marks.insert(0, Mark { id, moves_made: 0, has_had_hint: true })
  }
}
