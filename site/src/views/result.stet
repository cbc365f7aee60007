// The cards at the foot of the picture: what to aim for before a run, and how it went afterward.
import icons { Icon }
import ../coach
import ../game
import ../rules/medals { Medal, medal_for, next_medal }
import ../rules/timing { Seconds }

pub view MedalBadge(medal: Medal) {
  <span class="medal {medal.name}" role="img" aria-label="{medal.label} medal">
    <Icon name={icons.medal}/>
  </span>
}

pub view Briefing() {
  <div class="briefing glass">
    if game.friend?.run.time() is some(time) {
      <p>"Your friend's time to beat is " <strong>"{time}"</strong></p>
      <button class="link" on.click={game.drop_challenge()}>"Put the challenge aside"</button>
    } else if game.entries.is_empty() {
      <p>"Late jumps add speed, but a time only stands with all four aboard."</p>
    } else if game.best?.time() is some(time) {
      <p>"Your best here is " <strong>"{time}"</strong></p>
    } else {
      <p>"No time stands here yet."</p>
    }
    <ul aria-label="Medal times">
      for medal in Medal.all {
        <li><MedalBadge medal={medal}/>"{medals.target(game.track, medal)}"</li>
      }
    </ul>
  </div>
}

pub view Result() {
  <div class="result glass">
    if game.run.time() is some(time) {
      <Standing time={time}/>
    } else {
      <h2 class="behind">"No time"</h2>
      <p class="summary">"{coach.mishap(game.run) else "The sled didn't finish"}."</p>
    }
    <p class="advice">{coach.advice(game.run)}</p>
  </div>
}

view Standing(time: Seconds) {
  live is_best = game.best?.number == game.run_number

  <h2>
    if medal_for(game.track, time) is some(medal) { <MedalBadge medal={medal}/> }
    if @is_best { "Your best: {time}" } else { "The time stands: {time}" }
  </h2>
  <p class="summary">
    if game.rival is some(rival) and rival.run.time() is some(theirs) {
      "{comparison(time, theirs)} {rival.name}. "
    }
    if next_medal(game.track, time) is some(medal) {
      "{medal.label} is {time - medals.target(game.track, medal)} away."
    } else {
      "That's gold. Who needs a driver?"
    }
  </p>
}

fn comparison(ours: Seconds, theirs: Seconds) -> Text {
  if ours == theirs { return "Level with" }
  "{(ours - theirs).abs()} {if ours < theirs { "faster" } else { "slower" }} than"
}
