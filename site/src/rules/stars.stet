// How well a hunt went, from no stars to three.
import ./hunt { Hunt }

pub type Stars = Int where 0 <= it <= 3

pub fn stars_for(hunt: Hunt, par: Int, has_had_hint: Bool) -> Stars {
  // Each star is won just for its own feat, so luck and hints can't earn what skill does.
  spec is_catch = hunt.outcome == :caught
  spec is_sure_catch = is_catch and hunt.cloud_before_last_move().cells.size == 1
  claim (result >= 1) == is_catch
  claim (result >= 2) == is_sure_catch
  claim (result == 3) == (is_sure_catch and hunt.position.turn <= par and not has_had_hint)

  if hunt.outcome != :caught { return 0 }
  if not hunt.cloud_before_last_move().is_sure() { return 1 }
  if hunt.position.turn > par or has_had_hint { 2 } else { 3 }
}

// Gives a level or a sea the better of the stars that it has and those just won.
pub fn keep_better<K: Key + Copy + Owned>(edit best: Map<K, Stars>, place: K, won: Stars) {
  best[place] = max(best.get(place) else 0, won)
}
