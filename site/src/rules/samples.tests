// Plans, runs and campaigns for the tests to share.
import ./athletes { Athlete }
import ./campaign { Campaign }
import ./course { Course }
import ./plan { Angle, Mark, Plan, Seat }
import ./run { Run }
import ./tiredness { Tiredness, fresh }

pub const usual_order: [Athlete; 4] = [:bruno, :ingrid, :kofi, :pip]

pub fn plan_of(angle: Angle, order: [Athlete; 4], marks: [Mark; 4]) -> Plan {
  Plan.of(angle, order, marks) else panic("that isn't a plan")
}

pub fn with_marks(marks: [Mark; 4]) -> Plan { plan_of(0, usual_order, marks) }

// On the meadow, this takes 22.96, and leaves the athletes too tired to do it again.
pub const bold = with_marks([22, 26, 30, 34])

// On the meadow, this takes 22.88, though its start is slower than the bold plan's.
pub const reordered = plan_of(2, [:pip, :bruno, :ingrid, :kofi], [21, 23, 29, 32])

// Everyone gets aboard, and then the sled turns over in the glacier's fourth bend.
pub fn crashing_plan() -> Plan { plan_of(8, [:pip, :kofi, :ingrid, :bruno], [20, 22, 24, 26]) }

// This wins gold on the gorge, and Pip's gap is exactly as wide as Pip can reach.
pub fn golden_plan() -> Plan {
  plan_of(-24, [:ingrid, :bruno, :kofi, :pip], [19, 25, 34, 45])
}

// On the glacier, each of these is the fastest of the three in some section.
pub fn glacier_plans() -> List<Plan> {
  [
    bold,
    plan_of(45, usual_order, [22, 26, 30, 34]),
    plan_of(25, [:pip, :bruno, :ingrid, :kofi], [21, 23, 29, 32]),
  ]
}

// These are Polar Post's plans for the Cup.
pub fn steady_plans() -> List<Plan> { List.filled(6, with_marks([20, 22, 24, 26])) }

// These win the Cup, by 0.07.
pub fn winning_plans() -> List<Plan> {
  [
    with_marks([22, 26, 29, 31]),
    with_marks([22, 24, 26, 28]),
    plan_of(-10, usual_order, [22, 24, 27, 29]),
    plan_of(-10, usual_order, [22, 24, 26, 28]),
    plan_of(25, usual_order, [22, 24, 27, 29]),
    plan_of(25, usual_order, [22, 24, 26, 28]),
  ]
}

pub fn on_meadow(marks: [Mark; 4], angle: Angle = 0, legs: Tiredness = fresh) -> Run {
  Run(Course(:meadow), plan_of(angle, usual_order, marks), legs: legs)
}

pub fn campaign_of(plans: [Plan]) -> Campaign {
  var made = Campaign()
  for at, plan in plans {
    _ = made.run_heat(at + 1, plan) else panic("the team is out")
  }

  made
}

// Any plan at all, made as a player would make it.
pub data Choices { angle: Angle, moves: [(Seat, Seat); 3], marks: [Mark; 4] }

pub fn Choices.plan(self) -> Plan {
  var plan = Plan()
  plan.aim(@angle)
  for (from, to) in @moves { plan.reseat(from, to) }
  for seat, mark in @marks.sorted() { plan.set_mark(seat, mark) }
  plan
}
