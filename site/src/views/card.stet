// The cards at the foot of the picture: what to aim for before a run, and how it went afterward.
import ../coach
import ../game
import ../rules/timing { Seconds }

pub view Briefing(children: view()) { <div class="briefing glass">children()</div> }

// `timed` is shown if the time stands. If it doesn't, `penalty` follows the reason why.
pub view Result(timed: view(Seconds), advice: Str, penalty: Str? = none) {
  <div class="result glass">
    if game.run.time() is some(time) {
      timed(time)
    } else {
      <h2 class="behind">"No time"</h2>
      <p class="summary">
        "{coach.mishap(game.run) else "The sled didn't finish"}."
        if penalty is some(sentence) { " {sentence}" }
      </p>
    }
    <p class="advice">{advice}</p>
  </div>
}

pub view Margin(time: Seconds) {
  if game.ghost is some(ghost) and ghost.run.time() is some(theirs) {
    "{comparison(time, theirs)} {ghost.name}. "
  }
}

fn comparison(ours: Seconds, theirs: Seconds) -> Text {
  if ours == theirs { return "Level with" }
  "{(ours - theirs).abs()} {if ours < theirs { "faster" } else { "slower" }} than"
}
