// The dialog that lists the levels.
import icons { Icon }
import widgets/dialog
import ./controls
import ./game
import ./picture/layout { Layout, center_of }
import ./progress
import ./rules/levels { levels }
import ./rules/sea { Sea }

pub view Chart(on.close) {
  <dialog.Dialog aria-label="Hunting grounds" on.close={on.close()}>
    <header>
      <h2>"Hunting grounds"</h2>
      <button class="ghost icon" aria-label="Close" on.click={on.close()}>
        <Icon name={icons.x}/>
      </button>
    </header>
    <div class="grounds">
      for index, level in levels key index {
        best = progress.best(level)
        <button
          aria-label="{level.name}, {best.with_noun("star", "stars")}"
          aria-current={game.deal.ground == :level(index + 1)}
          on.click={
            controls.start(:level(index + 1))
            on.close()
          }
        >
          <Thumbnail sea={level.sea}/>
          <span>"{index + 1}. {level.name}"</span>
          <span>
            for star in 1..=3 { <Star is_won={star <= best}/> }
          </span>
        </button>
      }
    </div>
  </dialog.Dialog>
}

pub view Star(is_won: Bool) {
  <span
    class="star"
    class.won={is_won}
    role="img"
    aria-label={if is_won { "Won" } else { "Not won" }}
  >
    <Icon name={icons.star}/>
  </span>
}

view Thumbnail(sea: Sea) {
  live fitted = Layout(sea, 140.0, 100.0)

  <svg class="thumbnail" viewBox="0 0 140 100" aria-hidden="true">
    for index, cell in sea.cells() key index {
      center = @fitted.pixel_of(center_of(cell))
      <circle
        class.haunt={sea.haunts.has(cell)}
        class.deep={sea.deep.has(cell)}
        class.whale={cell == sea.whale_start}
        cx={center.x}
        cy={center.y}
        r={42.0 * @fitted.scale}
      />
    }
  </svg>
}
