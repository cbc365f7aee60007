// The controls for the plan: the opening angle, the boarding order and the marks.
import extra/sortable { Sortable }
import ../game
import ../rules/athletes { Athlete }
import ../rules/crew { planned_balance }
import ../rules/plan { Seat, earliest_mark, latest_mark, widest_angle }
import ../state/plans
import ../words
import ./slider { Slider }
import ./venue_part { VenuePart }

// A speed gauge starts from 25 km/h, since the sled is faster than that at any mark.
const gauge_floor = 250

pub view Planner() {
  <aside class="planner panel" aria-label="Your plan">
    <VenuePart part={:plan_heading}/>
    <Aim/>
    <section>
      <header>
        <h2>"Boarding order"</h2>
        <small>"Drag to reorder. First in sits in front."</small>
      </header>
      <Sortable
        class="crew"
        items={game.plan.order}
        id={athlete => Int(athlete)}
        name={athlete => athlete.label}
        label="Boarding order"
        by_handle_only={true}
        on.move={plans.reseat(game.planned_track, value.from.index, value.to.index)}
      >
        view row(athlete) { <Pusher athlete={athlete}/> }
      </Sortable>
      <small>
        "Each slider is how far that athlete runs before jumping in."
        if game.past_runs.last()?.entry is some(last) {
          " The bars show the jumps in {game.noun} {last.number}."
        }
      </small>
      <VenuePart part={:plan_note}/>
    </section>
    <Seating/>
  </aside>
}

view Aim() {
  <section>
    <header>
      <h2>"Opening angle"</h2>
      <span class="figure" id="angle">{words.angle(game.plan.angle)}</span>
    </header>
    <Slider
      label="Opening angle"
      reading={words.angle(game.plan.angle)}
      low={-widest_angle}
      high={widest_angle}
      setting={game.plan.angle}
      on.set={plans.aim(game.planned_track, value)}
    />
  </section>
}

view Pusher(athlete: Athlete) {
  live seat: Seat = game.plan.order.find(athlete) else panic("a plan seats everyone")
  live mark: Int = game.plan.marks[@seat]

  <div class="pusher suit-{athlete.name}">
    <header>
      <h3>{athlete.label}</h3>
      <small>"{athlete.kilograms} kg, runs {words.speed(game.tiredness.pace(athlete))} km/h"</small>
      <span class="figure">"{@mark} m"</span>
    </header>
    <VenuePart part={:athlete_note(athlete)}/>
    <Slider
      label="How far {athlete.label} runs"
      reading="{@mark} meters"
      low={earliest_mark}
      high={latest_mark}
      setting={@mark}
      on.set={plans.set_mark(game.planned_track, @seat, value)}
    />
    <Limits athlete={athlete}/>
  </div>
}

// An athlete's two limits as they were for the last jump, and how near them it was.
view Limits(athlete: Athlete) {
  live last = game.past_runs.last()?.entry.crew
  live jumps = @last?.places.filter_map(place => place.jump()) else []
  limit = (@last?.tiredness else game.tiredness).catch_speed(athlete)
  (reach, catch_speed) = (words.meters(athlete.reach), words.speed(limit))

  <div class="limits">
    if @jumps.first_where(jump => jump.athlete == athlete) is some(jump) {
      <Gauge used={jump.gap} limit={athlete.reach}>
        "Gap {words.meters(jump.gap)} of {reach} m"
      </Gauge>
      <Gauge used={jump.speed - gauge_floor} limit={limit - gauge_floor}>
        "Sled {words.speed(jump.speed)} of {catch_speed} km/h"
      </Gauge>
    } else {
      <Gauge used={0} limit={1}>"Reach {reach} m"</Gauge>
      <Gauge used={0} limit={1}>"Catches {catch_speed} km/h"</Gauge>
    }
  </div>
}

view Gauge(used: Int, limit: Int, children: view()) {
  <small class="gauge" class.over={used > limit}>
    children()
    <span class="bar"><span style.width="{(100 * used / limit).clamp(0, 100)}%"></span></span>
  </small>
}

// The sled from above, with its nose to the right. The center of weight is drawn much further from
// the middle than it is, or it would hardly move.
view Seating() {
  live balance = planned_balance(game.plan.order)

  <section class="seating">
    <svg viewBox="-66 -24 140 48" role="img" aria-label="The seating, seen from above">
      <path class="hull" d="M-62-20H30C55-20 70-8 72 0 70 8 55 20 30 20H-62Q-66 0-62-20Z"/>
      for seat, athlete in game.plan.order key athlete {
        <circle
          class="suit-{athlete.name}"
          cx={crew.seat_forward[seat] / 20}
          cy={crew.seat_right[seat] / 40}
          r={athlete.kilograms / 10}
        />
      }
      <circle class="center" cx={@balance.forward / 3} cy={@balance.right / 3} r="4"/>
    </svg>
    <div>
      <h2>"Balance"</h2>
      <p id="balance">{words.balance(@balance)}</p>
      <small>{words.handling(@balance)}</small>
    </div>
  </section>
}
