// The dialog that offers today's sea, any sea and the levels.
import icons { Icon }
import widgets/dialog
import ./controls
import ./deal { Ground }
import ./game
import ./picture/layout { Layout, center_of }
import ./record/record
import ./rules/calendar { sea_of }
import ./rules/levels { levels }
import ./rules/listing { last_sea }
import ./rules/sea { Sea }
import ./rules/seas { numbered_sea }
import ./rules/stars { Stars }
import ./today

pub view Chart(on.close) {
  fn start(ground: Ground) {
    controls.start(ground)
    on.close()
  }

  <dialog.Dialog aria-label="Hunting grounds" on.close={on.close()}>
    <header>
      <h2>"Hunting grounds"</h2>
      <button class="ghost icon" aria-label="Close" on.click={on.close()}>
        <Icon name={icons.x}/>
      </button>
    </header>
    <div class="grounds seas">
      <TodaysSea on.pick={start(:sea(sea_of(today.day())))}/>
      <button on.click={start(:sea(1 + Random.below(last_sea)))}>
        <Icon name={icons.dices}/>"Any sea"
      </button>
    </div>
    <div class="grounds">
      for index, level in levels key index {
        ground = Ground.level(index + 1)
        stars = record.best_stars(ground)
        <button
          aria-label="{level.name}, {stars.with_noun("star", "stars")}"
          aria-current={game.ground == ground}
          on.click={start(ground)}
        >
          <Thumbnail sea={level.sea}/>
          <span>"{index + 1}. {level.name}"</span>
          <BestStars stars={stars}/>
        </button>
      }
    </div>
  </dialog.Dialog>
}

view TodaysSea(on.pick) {
  live day = today.watch()
  live number = sea_of(@day.current)
  live level = numbered_sea(@number)
  live stars = record.best_stars(:sea(@number))
  live streak = record.streak(@day.current)

  <button
    class="today"
    aria-label="Today's sea, {@level.name}, {@stars.with_noun("star", "stars")}, Streak: {@streak}"
    aria-current={game.ground == :sea(@number)}
    on.click={on.pick()}
  >
    <Thumbnail sea={@level.sea}/>
    <span>
      <b>"Today's sea"</b>
      <span>{@level.name}</span>
      <BestStars stars={@stars}/>
      <Streak days={@streak}/>
    </span>
  </button>
}

pub view Streak(days: Int) {
  <span class="streak"><Icon name={icons.flame}/>"Streak: {days}"</span>
}

view BestStars(stars: Stars) {
  <span>
    for star in 1..=3 { <Star is_won={star <= stars}/> }
  </span>
}

pub view Star(is_won: Bool) {
  <span
    class="star"
    class.won={is_won}
    role="img"
    aria-label={if is_won { "Won" } else { "Not won" }}
  >
    <Icon name={icons.star}/>
  </span>
}

view Thumbnail(sea: Sea) {
  live fitted = Layout(sea, 140.0, 100.0)

  <svg class="thumbnail" viewBox="0 0 140 100" aria-hidden="true">
    for index, cell in sea.cells() key index {
      center = @fitted.pixel_of(center_of(cell))
      <circle
        class.haunt={sea.haunts.has(cell)}
        class.deep={sea.deep.has(cell)}
        class.whale={cell == sea.whale_start}
        cx={center.x}
        cy={center.y}
        r={42.0 * @fitted.scale}
      />
    }
  </svg>
}
