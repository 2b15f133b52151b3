// A move takes effect at once, and the picture then catches up. So nobody has to wait for it.

// Both are in seconds. `time` drives whatever sways or drifts, and `age` is the time since the
// move.
pub data Timing { time: F64, age: F64 }

// Eases from 0 to 1 between two ages.
pub fn Timing.between(self, start: F64, end: F64) -> F64 {
  share = ((@age - start) / (end - start)).clamp(0.0, 1.0)
  share * share * (3.0 - 2.0 * share)
}

// How far the herring have fled from a call.
pub fn Timing.flight(self) -> F64 { @between(0.55, 0.95) }

// How far the whale has come toward its new cell.
pub fn Timing.swim(self) -> F64 { @between(0.0, 0.8) }
