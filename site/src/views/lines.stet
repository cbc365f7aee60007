// The chart of the lines that the runs have taken.
import browser
import ../game
import ../paint/chart { Lines, paint_chart }
import ../rules/run { Run }
import ../state/playback
import ./play_button { PlayButton }

const earlier_lines = 5

pub view LineChart() {
  var resizes = 0

  live entries = game.past_runs.filter(past => past.track == game.track).map(past => past.entry)
  live number = playback.number else game.charted?.number
  live can_replay = @entries.any(entry => entry.number == @number)
  live newest: Run? = if playback.phase != :planning {
    game.run
  } else {
    game.charted.map(entry => entry.run_on(game.course))
  }

  live others =
    @entries.filter(entry => entry.number != @number and entry.number != game.ghost?.number)
  live earlier =
    @others[max(0, @others.size - earlier_lines)..].map(entry => entry.run_on(game.course))

  task paint {
    restart on game.venue,
      game.ghost?.run.setup(),
      playback.phase,
      playback.clock,
      @number,
      @others,
      @resizes

    await next_draw()
    seconds = if playback.phase == :planning { F64.infinity() } else { playback.clock }
    lines = Lines { earlier: @earlier, ghost: game.ghost?.run, newest: @newest, seconds }
    paint_chart(document.element("canvas#lines"), game.course, lines)
  }

  // A press by the keyboard has no place on the line, so it plays the run from the start.
  fn watch(event: PointerEvent) {
    share = if event.click_count == 0 { 0.0 } else { event.x / event.width }
    game.replay(@number else return, from: share * game.track.length)
  }

  <section class="lines panel">
    <header>
      <h2>"The line"</h2>
      <small>
        if @number is none {
          "Each run is drawn here, swinging between the left wall (top) and the right."
        } else if @can_replay {
          "Click the line to watch from there."
        }
      </small>
      <ul aria-label="Key">
        if @number is some(shown) { <li class="newest">"{game.noun} {shown}"</li> }
        if game.ghost is some(ghost) and (@number is none or ghost.number != @number) {
          <li class="ghost-line">{ghost.name}</li>
        }
        if not @earlier.is_empty() { <li class="earlier">"others"</li> }
      </ul>
    </header>
    <PlayButton
      class="plain"
      aria-label="Watch this line"
      disabled={not @can_replay}
      on.press={watch(value)}
    >
      <canvas id="lines" on.mount={ResizeObserver(_ => @resizes += 1).observe(element)}></canvas>
    </PlayButton>
  </section>
}
