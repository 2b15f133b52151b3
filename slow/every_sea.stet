// Has the old whale play every numbered sea from every opening cell, with curtains and without.
// Run it after any change to her or to the rules, which takes about two minutes on four cores:
//
//     stet build slow/every_sea.stet -o tmp/every_sea && tmp/every_sea
import parallel
import /site/src/rules/listing { last_sea }
import /site/src/rules/seas { numbered_sea }
import /survey/trial

fn main() -> u8 {
  faults = parallel.filled_by(last_sea, index => fault_of(index + 1)).filter_map(fault => fault)
  for fault in faults { Console.print(fault) }
  Console.print("{last_sea - faults.size} of {last_sea} seas are fair, and need their curtains.")
  if faults.is_empty() { 0 } else { 1 }
}

fn fault_of(number: Int) -> Text? {
  level = numbered_sea(number)
  if not trial.is_fair(level) { return "{level.name} isn't fair at par {level.par}." }
  if not trial.needs_curtains(level) { return "{level.name} doesn't need its curtains." }
  none
}
