// What's painted on the ice. Each function paints just the part that lies on one slice.
import ../rules/athletes { Athlete }
import ../rules/course { Course }
import ../rules/crew
import ../rules/plan { Plan, Seat }
import ../rules/run { Run }
import ../rules/sled { groove_length, groove_swing }
import ../rules/space { blend, up }
import ./brush { Brush }
import ./color { Color, gold, hex, ink }
import ./figures { suit_color }

pub data Stretch { from: F64, to: F64 }

fn Stretch.holds(self, distance: F64) -> Bool { @from <= distance < @to }

const groove_color = hex(0x1746c9)

pub fn paint_plan(brush: Brush, course: Course, stretch: Stretch, plan: Plan) {
  for seat, athlete in plan.order {
    mark = F64(plan.marks[seat])
    if not stretch.holds(mark) { continue }
    paint_band(brush, course, mark, 0.7, suit_color(athlete))
    paint_flag(brush, course, mark, seat, athlete)
  }

  if stretch.from >= 2.0 and stretch.to <= groove_length {
    swings = (groove_swing(plan.angle, stretch.from), groove_swing(plan.angle, stretch.to))
    half_widths = if stretch.to == groove_length { (0.2, 0.0) } else { (0.05, 0.05) }
    paint_ribbon(brush, course, stretch, swings, half_widths, groove_color)
  }
}

// The line that an earlier run took.
pub fn paint_line(brush: Brush, course: Course, stretch: Stretch, run: Run) {
  (some(entered), some(left)) =
    (run.seconds_to(stretch.from), run.seconds_to(stretch.to)) else return
  if stretch.from < 0.0 or entered > run.end_of_race() { return }
  swings = (run.frame_at(entered).sled.swing, run.frame_at(left).sled.swing)
  paint_ribbon(brush, course, stretch, swings, (0.022, 0.022), gold)
}

pub fn paint_gate_lines(brush: Brush, course: Course, stretch: Stretch) {
  for gate in course.track.gates() {
    if stretch.holds(gate) { paint_band(brush, course, gate, 0.4, hex(0xd62839)) }
  }
}

// A strip along the track. Its middle and its width are angles, given for each end.
fn paint_ribbon(
  brush: Brush,
  course: Course,
  stretch: Stretch,
  swings: (F64, F64),
  half_widths: (F64, F64),
  color: Color,
) {
  (near, far) = (course.at(stretch.from), course.at(stretch.to))
  corners = [
    near.surface(swings.0 - half_widths.0),
    far.surface(swings.1 - half_widths.1),
    far.surface(swings.1 + half_widths.1),
    near.surface(swings.0 + half_widths.0),
  ]

  brush.facet(corners, color)
}

// A strip from one lip to the other.
fn paint_band(brush: Brush, course: Course, distance: F64, depth: F64, color: Color) {
  (near, far) = (course.at(distance), course.at(distance + depth))
  swings = List.filled_by(13, step => blend(near.left_lip, near.right_lip, F64(step) / 12.0))
  near_edge = swings.map(swing => near.surface(swing))
  brush.shape(near_edge + swings.reversed().map(swing => far.surface(swing)), color)
}

fn paint_flag(brush: Brush, course: Course, distance: F64, seat: Seat, athlete: Athlete) {
  // The second flag on each side is taller, so that it shows over the first.
  (side, height) = (F64(crew.seat_right[seat]).sign(), if seat < 2 { 2.7 } else { 4.0 })
  station = course.at(distance)
  foot = station.surface(if side < 0.0 { station.left_lip } else { station.right_lip })
  (top, drop, out) = (foot + up * height, up * -0.8, station.right() * (2.1 * side))
  brush.rod(foot, top, 0.08, ink)
  brush.shape([top, top + out, top + out + drop, top + drop], suit_color(athlete))
  brush.words(athlete.label, top + (out + drop) * 0.5, 0.52, ink)
}
