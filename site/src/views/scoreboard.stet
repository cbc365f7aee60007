// The clock, the splits and the speed, which are laid over the picture during a run.
import ../game
import ../rules/plan { Seat }
import ../rules/pushing { gun_speed }
import ../rules/run { Run }
import ../rules/timing { Seconds, Section }
import ../state/playback
import ../words

pub view Scoreboard() {
  live shown: Seconds = game.run.clock_at_time(playback.clock)
  live is_void = playback.phase == :over and game.run.time() is none

  <div class="scoreboard glass">
    <small>"{words.capitalized(game.noun)} {playback.number else 0}"</small>
    <p class="clock" class.void={@is_void} role="timer">"{@shown}"</p>
    <ol aria-label="Splits">
      for gate, section in Section.all key section {
        is_passed = game.run.sheet.clock_at_gate(gate) is some(reading) and reading <= @shown
        <li>
          <span>{section.label}</span>
          if is_passed { <Split gate={gate}/> } else { <span class="split">"–"</span> }
        </li>
      }
    </ol>
    if game.ghost is some(ghost) {
      <small class="against">
        "against {ghost.name}"
        if ghost.run.time() is none { ", which had no time" }
      </small>
    }
  </div>
}

view Split(gate: Size) {
  split = game.run.sheet.splits.get(gate) else return

  <span class="split">"{split}"</span>
  if game.ghost is some(ghost) and ghost.run.sheet.splits.get(gate) is some(theirs) {
    <span class="margin" class.ahead={split < theirs} class.behind={split > theirs}>
      {words.margin(split - theirs)}
    </span>
  }
}

pub view Speedometer() {
  live is_over = playback.phase == :over
  live top_speed = game.run.frames.map(frame => frame.sled.speed).max() else 0.0
  live speed =
    gun_speed(if @is_over { @top_speed } else { game.run.frame_at(playback.clock).sled.speed })

  <div class="speedometer glass">
    <small>
      if @is_over { "Top speed" } else { "Speed" }
    </small>
    <p><span class="clock" id="speed">{words.speed(@speed)}</span> <small>" km/h"</small></p>
    <ul aria-label="The crew">
      for seat, athlete in game.run.plan.order key athlete {
        state = state_of(game.run, seat, playback.clock)
        <li class="suit-{athlete.name} {state.name}" aria-label="{athlete.label}: {state.name}">
          {athlete.label[..1]}
        </li>
      }
    </ul>
  </div>
}

type State = pushing | aboard | missed

fn state_of(run: Run, seat: Seat, seconds: F64) -> State {
  takeoff = run.takeoff(seat) else return :pushing
  if seconds < takeoff.seconds { return :pushing }
  if takeoff.is_aboard { :aboard } else { :missed }
}
