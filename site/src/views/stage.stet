// The picture of the track, and what's laid over it.
import browser
import ../game
import ../paint/scene { paint_scene }
import ../paint/scenery { props_of }
import ./scoreboard { Scoreboard, Speedometer }

pub view Stage() {
  var resizes = 0
  live props = props_of(game.course)

  task paint {
    restart on game.run.track, game.run.plan, game.clock, @resizes

    await next_draw()
    canvas = document.element("canvas#scene")
    paint_scene(canvas, game.course, @props, game.run, game.clock)
  }

  <section class="stage" aria-label="The track">
    <canvas
      id="scene"
      role="img"
      aria-label="The sled on {game.track.label}"
      on.mount={ResizeObserver(_ => @resizes += 1).observe(element)}
    ></canvas>
    if game.phase != :planning {
      <Scoreboard/>
      <Speedometer/>
    }
    <div class="stage-buttons">
      if game.phase == :racing {
        <button class="glass" on.click={game.skip_to_finish()}>"Skip to the finish"</button>
      } else {
        <button class="primary go" on.click={game.push_off()}>"Push off"</button>
      }
    </div>
  </section>
}
