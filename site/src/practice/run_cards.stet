// What the cards say before and after a practice run.
import ../coach
import ../game
import ../rules/medals { Medal, medal_for, next_medal }
import ../rules/timing { Seconds, Section }
import ../state/playback
import ../views/card { Briefing, Margin, Result }
import ../views/medal { MedalBadge }
import ./practice

pub view RunBriefing() {
  <Briefing>
    if practice.friends_ghost?.run.time() is some(time) {
      <p>"Your friend's time to beat is " <strong>"{time}"</strong></p>
      <button class="link" on.click={practice.drop_challenge()}>"Put the challenge aside"</button>
    } else if practice.entries.is_empty() {
      <p>"Late jumps add speed, but a time only stands with all four aboard."</p>
    } else if practice.best?.time() is some(time) {
      <p>"Your best here is " <strong>"{time}"</strong></p>
    } else {
      <p>"No time stands here yet."</p>
    }
    <ul aria-label="Medal times">
      for medal in Medal.all {
        <li><MedalBadge medal={medal}/>"{medals.target(practice.track, medal)}"</li>
      }
    </ul>
  </Briefing>
}

pub view RunResult() {
  <Result timed={RunTime} advice={coach.advice(game.run)}/>
}

view RunTime(time: Seconds) {
  live is_best = practice.best?.number == playback.number

  <h2>
    if medal_for(practice.track, time) is some(medal) { <MedalBadge medal={medal}/> }
    if @is_best { "Your best: {time}" } else { "The time stands: {time}" }
  </h2>
  <p class="summary">
    <Margin time={time}/>
    if next_medal(practice.track, time) is some(medal) {
      "{medal.label} is {time - medals.target(practice.track, medal)} away."
    } else {
      "That's gold. Who needs a driver?"
    }
  </p>
  if playback.number is some(number) {
    <HeldRecords sections={practice.records?.held_by(number) else []}/>
  }
}

view HeldRecords(sections: [Section]) {
  if sections.is_empty() { return }

  <p class="held">
    "{if sections.size == 1 { "Record" } else { "Records" }}: "
    {sections.map(section => section.label).join(", ")}
  </p>
}
