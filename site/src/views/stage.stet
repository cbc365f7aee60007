// The picture of the track, and what's laid over it.
import browser
import icons { Icon }
import ../coach
import ../game
import ../paint/scene { Scene }
import ../paint/scenery { props_of }
import ./result { Briefing, Result }
import ./scoreboard { Scoreboard, Speedometer }

pub view Stage() {
  <section class="stage" aria-label="The track">
    <Picture/>
    if game.phase != :planning {
      <Scoreboard/>
      <Speedometer/>
    }
    <footer>
      <div role="status">
        match game.phase {
          :planning => <Briefing/>
          :racing => <Commentary/>
          :over => <Result/>
        }
      </div>
      <Buttons/>
    </footer>
  </section>
}

view Picture() {
  var resizes = 0
  live props = props_of(game.course)

  task paint {
    restart on game.run.track, game.run.plan, game.rival?.run.plan, game.clock, @resizes

    await next_draw()
    scene = Scene {
      course: game.course,
      props: @props,
      run: game.run,
      rival: game.rival?.run,
      seconds: game.clock,
    }

    scene.paint(document.element("canvas#scene"))
  }

  <canvas
    id="scene"
    role="img"
    aria-label="The sled on {game.track.label}"
    on.mount={ResizeObserver(_ => @resizes += 1).observe(element)}
  ></canvas>
}

view Commentary() {
  if coach.commentary(game.run, game.clock) is some(call) { <p class="call" key={call}>{call}</p> }
}

// One button both starts and skips a run, so that it keeps the keyboard's focus.
view Buttons() {
  live is_racing = game.phase == :racing

  // The second click of a double click would otherwise skip the run that the first one started.
  fn press(event: PointerEvent) {
    if event.click_count > 1 { return }
    if @is_racing { game.skip_to_finish() } else { game.push_off() }
    Window.scroll_into_view("scene")
  }

  <div class="buttons">
    if game.phase == :over {
      <button class="glass" on.click={game.return_to_start()}>"Back to the start"</button>
    }
    <button class={if @is_racing { "glass" } else { "primary go" }} on.click={press(event)}>
      <Icon name={if @is_racing { icons.fast_forward } else { icons.play }}/>
      if @is_racing { "Skip to the finish" } else { "Push off" }
    </button>
  </div>
}
