// The picture of the track, and what's laid over it.
import browser
import ../game
import ../paint/scene { paint_scene }
import ../paint/scenery { props_of }
import ../rules/sled { Sled }

pub view Stage() {
  var resizes = 0
  live props = props_of(game.course)

  task paint {
    restart on game.track, @resizes

    await next_draw()
    canvas = document.element("canvas#scene")
    paint_scene(canvas, game.course, @props, Sled {})
  }

  <section class="stage" aria-label="The track">
    <canvas
      id="scene"
      role="img"
      aria-label="The sled on {game.track.label}"
      on.mount={ResizeObserver(_ => @resizes += 1).observe(element)}
    ></canvas>
  </section>
}
