// The ceremony that ends a Cup. Teams that share a place each get a step of that height.
import icons { Icon }
import ../paint/brush { scatter }
import ../rules/athletes { Athlete }
import ../rules/medals { Medal }
import ../rules/standings { Placing, medal_at }
import ../rules/teams { Entrant }
import ../words
import ./heats

const confetti_count = 70

pub view Podium() {
  live ours = heats.standings.first_where(line => line.entrant.team is none)?.placing
  live medal: Medal? = if @ours is some(own) { medal_at(own.place) } else { none }

  <div class="podium {@medal?.name else "unplaced"}">
    if @medal is not none { <Confetti/> }
    <hgroup role="status">
      if @ours is some(own) {
        <h2>
          if @medal is some(won) { "{won.label} in the Cup!" } else { "No medal this time" }
        </h2>
        <p>
          "We finish {words.place(own.place)}, with {words.total(own.total)}."
          if own.total == heats.cup.best() { " That's our best total." }
        </p>
      } else {
        <h2>"Out in heat {heats.planned_heat}"</h2>
        <p>"The rivals finished without us."</p>
      }
    </hgroup>
    <ol aria-label="The podium">
      for line in heats.standings key line.entrant.name() {
        if line.placing is some(placing) and medal_at(placing.place) is some(won) {
          <Step entrant={line.entrant} placing={placing} medal={won}/>
        }
      }
    </ol>
  </div>
}

view Step(entrant: Entrant, placing: Placing, medal: Medal) {
  <li class="step {medal.name}" class.ours={entrant.team is none}>
    if medal == :gold { <span class="trophy"><Icon name={icons.trophy}/></span> }
    <svg class="team" viewBox="0 -8 88 48" aria-hidden="true">
      for at, athlete in Athlete.all key athlete {
        <g class="athlete suit-{athlete.name}" style.animation-delay="{at * 130}ms">
          <path d="M{2 + 22 * at} 4l6 12h6l6-12M{8 + 22 * at} 16v22m6 0v-22m-3 0v10"/>
          <circle cx={11 + 22 * at} cy="8" r="4.6"/>
        </g>
      }
    </svg>
    <div class="block">
      <span class="rank" role="img" aria-label="{medal.label} medal">"{placing.place}"</span>
      <strong>{entrant.name()}</strong>
      <span class="time">{words.total(placing.total)}</span>
    </div>
  </li>
}

view Confetti() {
  <div class="confetti" aria-hidden="true">
    for piece in 0..confetti_count {
      <span
        style.left="{100.0 * scatter(piece, 1)}%"
        style.background-color="hsl({360.0 * scatter(piece, 2)} 90% 65%)"
        style.animation-delay="{-4.0 * scatter(piece, 3)}s"
        style.animation-duration="{3.0 + 2.5 * scatter(piece, 4)}s"
      ></span>
    }
  </div>
}
