// The picture of the track, and what's laid over it.
import browser
import icons { Icon }
import ../coach
import ../cup/heats
import ../cup/podium { Podium }
import ../game
import ../paint/scene { Scene }
import ../paint/scenery { props_of }
import ../practice/practice
import ../state/playback
import ./play_button { PlayButton }
import ./result { Briefing, HeatBriefing, Result }
import ./scoreboard { Scoreboard, Speedometer }

pub view Stage() {
  <section class="stage" aria-label="The track">
    <div class="picture">
      <Picture/>
      if game.venue == :cup and heats.cup.is_over() and playback.phase == :planning { <Podium/> }
    </div>
    if playback.phase != :planning {
      <Scoreboard/>
      <Speedometer/>
    }
    <footer>
      <div role="status">
        match playback.phase {
          :planning if game.venue == :cup => if not heats.cup.is_over() { <HeatBriefing/> }
          :planning => <Briefing/>
          :racing => <Commentary/>
          :over => <Result/>
        }
      </div>
      <Buttons/>
    </footer>
  </section>
}

view Picture() {
  var resizes = 0
  live props = props_of(game.course)

  task paint {
    restart on game.run.setup(), game.ghost?.run.setup(), playback.clock, @resizes

    await next_draw()
    scene = Scene {
      course: game.course,
      props: @props,
      run: game.run,
      ghost: game.ghost?.run,
      seconds: playback.clock,
    }

    scene.paint(document.element("canvas#scene"))
  }

  <canvas
    id="scene"
    role="img"
    aria-label="The sled on {game.track.label}"
    on.mount={ResizeObserver(_ => @resizes += 1).observe(element)}
  ></canvas>
}

view Commentary() {
  if coach.commentary(game.run, playback.clock) is some(call) {
    <p class="call" key={call}>{call}</p>
  }
}

type Command = push_off | skip | move_on | new_cup

// One button both starts and skips a run, so that it keeps the keyboard's focus. A heat can't be
// taken back, so the player sees its start before they can push off.
view Buttons() {
  live command: Command = match playback.phase {
    :racing => :skip
    :over if game.venue == :cup => :move_on
    :planning if game.venue == :cup and heats.cup.is_over() => :new_cup
    else => :push_off
  }

  fn press() {
    match @command {
      :push_off => if game.venue == :cup { heats.push_off() } else { practice.push_off() }
      :skip => playback.skip_to_finish()
      :move_on => playback.return_to_start()
      :new_cup => heats.offer_new_cup()
    }
  }

  // A held Enter would otherwise run through all six heats.
  fn ignore_if_held(event: KeyEvent) {
    if event.repeat and game.venue == :cup { event.prevent_default() }
  }

  <div class="buttons">
    if playback.phase == :over and game.venue != :cup {
      <button class="glass" on.click={playback.return_to_start()}>"Back to the start"</button>
    }
    <PlayButton
      class={if @command == :skip { "glass" } else { "primary go" }}
      on.press={press()}
      on.keydown.enter={ignore_if_held(event)}
    >
      <Icon name={if @command == :skip { icons.fast_forward } else { icons.play }}/>
      match @command {
        :push_off => "Push off"
        :skip => "Skip to the finish"
        :move_on if heats.cup.is_over() => "To the podium"
        :move_on => "On to heat {heats.planned_heat}"
        :new_cup => "Start a new Cup"
      }
    </PlayButton>
  </div>
}
