// Everything that the player decides before a run.
import json { Json }
import ./athletes { Athlete }

pub const seat_count = 4
pub const widest_angle = 50
pub const earliest_mark = 10
pub const latest_mark = 56

// This is more than anyone's reach, so nobody can get in ahead of their turn.
pub const mark_spacing = 2
claim every athlete: Athlete { athlete.reach < 100 * mark_spacing }

// Seats are counted from the nose, and are boarded in that order.
pub type Seat = Int where 0 <= it < seat_count

// The opening angle in tenths of a degree. Left is negative.
pub type Angle = Int where -widest_angle <= it <= widest_angle

// How many meters an athlete runs before jumping.
pub type Mark = Int where earliest_mark <= it <= latest_mark

pub type Plan {
  pub readonly angle: Angle,
  pub readonly order: [Athlete; 4],
  pub readonly marks: [Mark; 4],
}
  claim has_everyone(@order)
  claim are_spaced(@marks)

pub Plan is Json

// With four seats for four athletes, this also means that nobody has two.
fn has_everyone(order: [Athlete; 4]) -> Bool {
  order.has(:bruno) and order.has(:ingrid) and order.has(:kofi) and order.has(:pip)
}

fn are_spaced(marks: [Mark; 4]) -> Bool {
  marks[0] + mark_spacing <= marks[1]
    and marks[1] + mark_spacing <= marks[2]
    and marks[2] + mark_spacing <= marks[3]
}

// The rules are written out again here, so that they don't rest on the functions that test them.
spec fn is_legal(order: [Athlete; 4], marks: [Mark; 4]) -> Bool {
  every later in 0..4 {
    10 <= marks[later] <= 56 and every earlier in 0..later {
      order[earlier] != order[later] and marks[earlier] + 2 <= marks[later]
    }
  }
}

pub proof fn every_plan_is_legal(plan: Plan) { claim is_legal(plan.order, plan.marks) }

// A timid plan, which gets everyone aboard and leaves plenty to improve.
pub fn Plan.new() -> Plan {
  Plan { angle: 0, order: [:bruno, :ingrid, :kofi, :pip], marks: [14, 18, 22, 26] }
}

pub fn Plan.of(angle: Angle, order: [Athlete; 4], marks: [Mark; 4]) -> Plan? {
  claim (result is not none) == is_legal(order, marks)
  claim if result is some(plan) {
    plan.angle == angle and plan.order == order and plan.marks == marks
  }

  if not has_everyone(order) or not are_spaced(marks) { return none }
  Plan { angle, order, marks }
}

pub fn Plan.mark_of(self, athlete: Athlete) -> Mark {
  @marks[@order.find(athlete) else panic("a plan seats everyone")]
}

pub fn Plan.aim(edit self, angle: Int) {
  claim @order == old @order and @marks == old @marks
  claim if -widest_angle <= angle <= widest_angle { @angle == angle }

  @angle = angle.clamp(-widest_angle, widest_angle)
}

// Moves one mark as near to `meters` as leaves room for the others, and shunts any that are in the
// way.
pub fn Plan.set_mark(edit self, seat: Seat, meters: Int) {
  claim @order == old @order and @angle == old @angle
  claim @marks[seat] == meters.clamp(10 + 2 * seat, 50 + 2 * seat)

  // Every other mark stays put if it can, and otherwise goes no further than it must.
  claim every other in 0..seat_count {
    nearest = @marks[seat] + 2 * (other - seat)
    is_in_way = if other < seat { old @marks[other] > nearest } else { old @marks[other] < nearest }
    other == seat or @marks[other] == if is_in_way { nearest } else { old @marks[other] }
  }

  mark = meters.clamp(first_mark(seat), last_mark(seat))
  @marks = [
    shunted(@marks[0], 0 - seat, mark),
    shunted(@marks[1], 1 - seat, mark),
    shunted(@marks[2], 2 - seat, mark),
    shunted(@marks[3], 3 - seat, mark),
  ]
}

fn first_mark(seat: Seat) -> Int { earliest_mark + seat * mark_spacing }
fn last_mark(seat: Seat) -> Int { latest_mark - (seat_count - 1 - seat) * mark_spacing }

// Where a mark ends up when the one that's `seats_behind` ahead of it is set to `moved`.
fn shunted(mark: Mark, seats_behind: Int, moved: Int) -> Int {
  limit = moved + seats_behind * mark_spacing
  if seats_behind < 0 {
    min(mark, limit)
  } else if seats_behind > 0 {
    max(mark, limit)
  } else {
    moved
  }
}

// Moves an athlete to another seat, and the others close up. The marks stay with the seats.
pub fn Plan.reseat(edit self, from: Seat, to: Seat) {
  claim @order[to] == old @order[from]
  claim @order[..to] + @order[to + 1..] == old @order[..from] + old @order[from + 1..]
  claim @marks == old @marks and @angle == old @angle

  @order = [
    @order[seat_before(0, from, to)],
    @order[seat_before(1, from, to)],
    @order[seat_before(2, from, to)],
    @order[seat_before(3, from, to)],
  ]
}

// Where the athlete who ends up in `seat` was sitting before the move.
fn seat_before(seat: Seat, from: Seat, to: Seat) -> Seat {
  if seat == to { return from }
  if from <= seat < to { return seat + 1 }
  if to < seat <= from { return seat - 1 }
  seat
}
