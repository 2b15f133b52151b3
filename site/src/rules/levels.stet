// The levels, in the order that they're offered. `Sea.from_map` explains the maps.
import ./level { Level }
import ./sea { Sea }

pub const levels: List<Level> = [
  Level {
    name: "The Cove",
    introduction: "You're a humpback, hunting in water too dark to see through. Drive the "
      + "herring against the rocks, then swim close and lunge.",
    curtains: 0,
    par: 9,
    sea: Sea.from_map("""
        . . o
       . . o o o
      . W . o o o .
       . . o o o
        . . o
      """),
  },
  Level {
    name: "First Bubbles",
    introduction: "Out here they have room to run. Blow a curtain behind them, and a call will "
      + "crowd them up against it.",
    curtains: 3,
    par: 9,
    sea: Sea.from_map("""
         . . . . . .
        . . . o o . .
       . . . o o o . .
      . W . o o o . . .
       . . . o o o . .
        . . . o o . .
         . . . . . .
      """),
  },
  Level {
    name: "The Drop-off",
    introduction: "If the school flees into the deep, it's gone. A red arrow shows where that "
      + "could happen, so fence it off before you call.",
    curtains: 3,
    par: 11,
    sea: Sea.from_map("""
        . . o o . ~
       . . o o o . ~
      W . o o o o . ~
       . . o o o . ~
        . . o o . ~
      """),
  },
  Level {
    name: "Seal Rock",
    introduction: "Your call passes through rock, but the herring can't. Watch the arrows part "
      + "around it.",
    curtains: 2,
    par: 10,
    sea: Sea.from_map("""
         . o o o o
        . o o o o o
       . . o # o o o
      W . o # # o o o
       . . o # o o o
        . o o o o o
         . o o o o
      """),
  },
  Level {
    name: "The Narrows",
    introduction: "The channel is open at both ends, and you don't know which side of you "
      + "they're on.",
    curtains: 4,
    par: 9,
    sea: Sea.from_map("""
       ~ . . o     o . . ~
      ~ . . o o o o o . . ~
       ~ . o o W . o o . ~
      ~ . . o o o o o . . ~
       ~ . . o     o . . ~
      """),
  },
  Level {
    name: "Three Fingers",
    introduction: "You have no bubbles to spare tonight. Let the fjord do the cornering.",
    curtains: 0,
    par: 12,
    sea: Sea.from_map("""
           . o o o o
          . o o
       . . o o
      W . o o o o o o o
       . . o o
          . o o
           . o o o o
      """),
  },
  Level {
    name: "The Skerries",
    introduction: "Every islet has a lee where a school can be pinned, and every gap leads "
      + "somewhere worse.",
    curtains: 3,
    par: 12,
    sea: Sea.from_map("""
          . . . ~ ~
         . o o o . .
        . o # o o # .
       . . o o o o o .
      W . o o # # o o .
       . . o o o o o .
        . # o o o # .
         . . o o . .
          . . . ~ ~
      """),
  },
  Level {
    name: "Black Sound",
    introduction: "They could be anywhere, and you have a single curtain. Make every call "
      + "count.",
    curtains: 1,
    par: 11,
    sea: Sea.from_map("""
          o o o o o
         o o o o o o
        o o o o o o o
       o o o o o o o o
      W o o o o o o o o
       o o o o o o o o
        o o o o o o o
         o o o o o o
          o o o o o
      """),
  },
  Level {
    name: "The Outer Bank",
    introduction: "There's no shore here, only the deep on every side. Your bubbles are the "
      + "only walls.",
    curtains: 4,
    par: 9,
    sea: Sea.from_map("""
           ~ ~ ~ ~ ~ ~
          ~ . . . . . ~
         ~ . . . . . . ~
        ~ . . o o o . . ~
       ~ . . o o o o . . ~
      ~ W . o o o o o . . ~
       ~ . . o o o o . . ~
        ~ . . o o o . . ~
         ~ . . . . . . ~
          ~ . . . . . ~
           ~ ~ ~ ~ ~ ~
      """),
  },
]
