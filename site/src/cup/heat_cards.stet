// What the cards say before and after a heat.
import ../coach
import ../game
import ../rules/campaign { heat_count }
import ../rules/standings { field_of, medal_at, standings_of }
import ../rules/timing { Seconds }
import ../views/card { Briefing, Margin, Result }
import ../views/medal { MedalBadge }
import ../words
import ./heats

pub view HeatBriefing() {
  <Briefing>
    <h2>"Heat {heats.planned_heat} of {heat_count}"</h2>
    <p class="summary">{game.track.label}</p>
    <p class="advice">"It counts once you push off, and no time puts us out."</p>
  </Briefing>
}

pub view HeatResult() {
  <Result advice={coach.advice(game.run, heat: heats.shown_heat)} penalty="We're out of the Cup.">
    view timed(time) { <HeatTime heat={heats.shown_heat} time={time}/> }
  </Result>
}

// A heat that's watched again gives the place that we had after it.
view HeatTime(heat: Int, time: Seconds) {
  live lines = standings_of(field_of(heats.cup.ours.up_to(heat), heats.rivals))
  own = @lines.first_where(line => line.entrant.team is none)?.placing else return

  <h2>
    if heat == heat_count and medal_at(own.place) is some(medal) { <MedalBadge medal={medal}/> }
    "Heat {heat}: {time}"
  </h2>
  <p class="summary">
    <Margin time={time}/>
    "That puts us {words.place(own.place)}, with {words.total(own.total)}."
  </p>
}
