// The cards at the foot of the picture: what to aim for before a run, and how it went afterward.
import ../coach
import ../cup/heats
import ../game
import ../practice/practice
import ../rules/campaign { heat_count }
import ../rules/medals { Medal, medal_for, next_medal }
import ../rules/standings { field_of, medal_at, standings_of }
import ../rules/timing { Seconds, Section }
import ../state/playback
import ../words
import ./medal { MedalBadge }

pub view Briefing() {
  <div class="briefing glass">
    if practice.friends_ghost?.run.time() is some(time) {
      <p>"Your friend's time to beat is " <strong>"{time}"</strong></p>
      <button class="link" on.click={practice.drop_challenge()}>"Put the challenge aside"</button>
    } else if practice.entries.is_empty() {
      <p>"Late jumps add speed, but a time only stands with all four aboard."</p>
    } else if practice.best?.time() is some(time) {
      <p>"Your best here is " <strong>"{time}"</strong></p>
    } else {
      <p>"No time stands here yet."</p>
    }
    <ul aria-label="Medal times">
      for medal in Medal.all {
        <li><MedalBadge medal={medal}/>"{medals.target(game.track, medal)}"</li>
      }
    </ul>
  </div>
}

pub view HeatBriefing() {
  <div class="briefing glass">
    <h2>"Heat {heats.planned_heat} of {heat_count}"</h2>
    <p class="summary">{game.track.label}</p>
    <p class="advice">"It counts once you push off, and no time puts us out."</p>
  </div>
}

pub view Result() {
  <div class="result glass">
    if game.run.time() is some(time) {
      if game.venue == :cup {
        <HeatTime heat={heats.shown_heat} time={time}/>
      } else {
        <RunTime time={time}/>
      }
    } else {
      <h2 class="behind">"No time"</h2>
      <p class="summary">
        "{coach.mishap(game.run) else "The sled didn't finish"}."
        if game.venue == :cup { " We're out of the Cup." }
      </p>
    }
    <p class="advice">
      {coach.advice(game.run, heat: if game.venue == :cup { heats.shown_heat } else { none })}
    </p>
  </div>
}

view RunTime(time: Seconds) {
  live is_best = practice.best?.number == playback.number

  <h2>
    if medal_for(game.track, time) is some(medal) { <MedalBadge medal={medal}/> }
    if @is_best { "Your best: {time}" } else { "The time stands: {time}" }
  </h2>
  <p class="summary">
    <Margin time={time}/>
    if next_medal(game.track, time) is some(medal) {
      "{medal.label} is {time - medals.target(game.track, medal)} away."
    } else {
      "That's gold. Who needs a driver?"
    }
  </p>
  if playback.number is some(number) {
    <HeldRecords sections={practice.records?.held_by(number) else []}/>
  }
}

view HeldRecords(sections: [Section]) {
  if sections.is_empty() { return }

  <p class="held">
    "{if sections.size == 1 { "Record" } else { "Records" }}: "
    {sections.map(section => section.label).join(", ")}
  </p>
}

// A heat that's watched again gives the place that we had after it.
view HeatTime(heat: Int, time: Seconds) {
  live lines = standings_of(field_of(heats.cup.ours.up_to(heat), heats.rivals))
  own = @lines.first_where(line => line.entrant.team is none)?.placing else return

  <h2>
    if heat == heat_count and medal_at(own.place) is some(medal) { <MedalBadge medal={medal}/> }
    "Heat {heat}: {time}"
  </h2>
  <p class="summary">
    <Margin time={time}/>
    "That puts us {words.place(own.place)}, with {words.total(own.total)}."
  </p>
}

view Margin(time: Seconds) {
  if game.ghost is some(ghost) and ghost.run.time() is some(theirs) {
    "{comparison(time, theirs)} {ghost.name}. "
  }
}

fn comparison(ours: Seconds, theirs: Seconds) -> Text {
  if ours == theirs { return "Level with" }
  "{(ours - theirs).abs()} {if ours < theirs { "faster" } else { "slower" }} than"
}
