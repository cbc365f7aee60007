// What the Cup adds to the planner: the heat that the plan is for, and how tired the athletes are.
import ../game
import ../rules/athletes { Athlete }
import ../rules/campaign { easy_mark, points_for }
import ../words
import ./heats

pub view PlanHeading() {
  <header class="heat">
    <h2>
      "Plan for "
      if not heats.cup.is_over() { "heat {heats.planned_heat}, " }
      {game.planned_track.label}
    </h2>
  </header>
}

pub view Legs(athlete: Athlete) {
  live points = game.tiredness.points(athlete)

  <p class="legs" class.tired={@points > 0}>
    <small>
      <strong>{@points.with_noun("point", "points")}</strong>
      ", catches {words.speed(game.tiredness.catch_speed(athlete))} km/h"
    </small>
    if not heats.cup.is_over() {
      <small>"Mark adds {points_for(game.plan.mark_of(athlete))}"</small>
    }
  </p>
}

pub view PointsRule() {
  <small>
    "Each meter beyond {easy_mark} adds a point, and each point takes 0.1 km/h off both speeds. "
    "Points are halved after heats 2 and 4."
  </small>
}
