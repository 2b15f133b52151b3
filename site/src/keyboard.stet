// Playing by keys. The canvas takes Enter and Space itself, so that they still work on buttons.
import widgets/shortcuts { Command, Listener }
import ./controls { Tool }
import ./game
import ./rules/cell { Direction }

pub type Arrow = up | down | left | right
pub type Shortcut = call | choose(Tool) | hint | aim(Arrow)

const commands: List<Command<Shortcut>> = [
  Command { id: :call, label: "Call", keys: "c" },
  Command { id: :choose(:swim), label: "Swim", keys: "s" },
  Command { id: :choose(:curtain), label: "Curtain", keys: "b" },
  Command { id: :choose(:lunge), label: "Lunge", keys: "l" },
  Command { id: :hint, label: "Hint", keys: "h" },
  Command { id: :aim(:up), label: "Aim north", keys: "up" },
  Command { id: :aim(:down), label: "Aim south", keys: "down" },
  Command { id: :aim(:left), label: "Aim west", keys: "left" },
  Command { id: :aim(:right), label: "Aim east", keys: "right" },
]

var listener = Listener()

pub fn press(event: KeyEvent) {
  // After a hunt, the arrows belong to the replay's slider.
  if game.outing.hunt.outcome is not none { return }
  shortcut = @listener.press(event, commands) else return

  // Only an arrow repeats. Calls would use up the breath, and hints would freeze the page.
  if event.repeat and shortcut is not :aim(_) { return }
  match shortcut {
    :call => controls.attempt(:call)
    :choose(tool) => controls.choose(tool)
    :hint => controls.ask_for_hint()
    :aim(arrow) => move_cursor(arrow)
  }

  Window.focus("sea")
}

// No cell is straight up or down, so those zigzag. The second direction is for when rock is in the
// way.
table directions(arrow: Arrow, is_row_even: Bool) -> List<Direction> {
  :left  | _     => [:west]
  :right | _     => [:east]
  :up    | true  => [:northeast, :northwest]
  :up    | false => [:northwest, :northeast]
  :down  | true  => [:southeast, :southwest]
  :down  | false => [:southwest, :southeast]
}

fn move_cursor(arrow: Arrow) {
  water = game.level.sea.water
  from = if controls.cursor is some(cell) and water.has(cell) {
    cell
  } else {
    game.outing.hunt.position.whale
  }

  choices = directions(arrow, from.row % 2 == 0).map(direction => from.toward(direction))
  controls.point_at(choices.first_where(choice => water.has(choice)) else from)
}

pub view KeyList() {
  <shortcuts.Sheet commands={commands}/>
}
