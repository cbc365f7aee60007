// The picture of the track, and what's laid over it.
import browser
import ../coach
import ../game
import ../paint/scene { Scene }
import ../paint/scenery { props_of }
import ../state/playback
import ./scoreboard { Scoreboard, Speedometer }
import ./venue_part { VenuePart }

pub view Stage() {
  <section class="stage" aria-label="The track">
    <div class="picture">
      <Picture/>
      <VenuePart part={:cover}/>
    </div>
    if playback.phase != :planning {
      <Scoreboard/>
      <Speedometer/>
    }
    <footer>
      <div role="status">
        match playback.phase {
          :planning => <VenuePart part={:briefing}/>
          :racing => <Commentary/>
          :over => <VenuePart part={:result}/>
        }
      </div>
      <div class="buttons"><VenuePart part={:buttons}/></div>
    </footer>
  </section>
}

view Picture() {
  var resizes = 0
  live props = props_of(game.course)

  task paint {
    restart on game.run.setup(), game.ghost?.run.setup(), playback.clock, @resizes

    await next_draw()
    scene = Scene {
      course: game.course,
      props: @props,
      run: game.run,
      ghost: game.ghost?.run,
      seconds: playback.clock,
    }

    scene.paint(document.element("canvas#scene"))
  }

  <canvas
    id="scene"
    role="img"
    aria-label="The sled on {game.track.label}"
    on.mount={ResizeObserver(_ => @resizes += 1).observe(element)}
  ></canvas>
}

view Commentary() {
  if coach.commentary(game.run, playback.clock) is some(call) {
    <p class="call" key={call}>{call}</p>
  }
}
