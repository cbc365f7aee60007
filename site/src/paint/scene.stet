// The view from behind the sled. Far things are painted first, so that near ones cover them.
import browser
import ../rules/course { Course, lead_in, run_out }
import ../rules/run { Run }
import ../rules/space { ease }
import ./backdrop { paint_backdrop }
import ./bobsled
import ./brush { Brush, fitted_pen, sight }
import ./camera
import ./color { gold, hex }
import ./figures
import ./ice
import ./markings { Stretch }
import ./scenery { Prop }
import ./weather { weather_of }

// This many meters of ice are painted finely, and the rest in longer and coarser slices.
const detailed_range = 52

const team_color = hex(0xe5383b)

type Piece = slice(from: Int, to: Int) | prop(index: Size)

// `ghost` is shown as a line on the ice, and as a faint sled that set off at the same moment.
pub data Scene { course: read Course, props: [Prop], run: read Run, ghost: read Run?, seconds: F64 }

pub fn Scene.paint(self, canvas: HTMLCanvasElement) {
  pen = fitted_pen(canvas) else return
  (width, height) = (F64(canvas.client_width), F64(canvas.client_height))
  lens = camera.chasing(@course, @run, @seconds, width, height)
  brush = Brush { pen, camera: lens, weather: weather_of(@course.track) }
  paint_backdrop(brush)
  for (range, piece) in pieces_in_view(
    brush,
    @course,
    @props,
    @run.frame_at(@seconds).sled.distance,
  ) {
    pen.global_alpha = 1.0 - ease(range, 0.6 * sight, sight)
    match piece {
      :prop(index) => @props[index].paint(brush, @seconds)
      :slice(from, to) => @paint_slice(brush, from, to)
    }
  }

  if @ghost is some(ghost) { @paint_ghost(brush, ghost) }
  pen.global_alpha = 1.0
  @paint_team(brush)
}

fn Scene.paint_slice(self, brush: Brush, from: Int, to: Int) {
  stretch = Stretch { from: F64(from), to: F64(to) }
  facets = if to - from > 2 { 8 } else { 18 }
  ice.paint_slice(
    brush,
    @course.at(stretch.from),
    @course.at(stretch.to),
    from.floor_div(2),
    facets,
  )
  markings.paint_gate_lines(brush, @course, stretch)
  if @ghost is some(ghost) { markings.paint_line(brush, @course, stretch, ghost) }
  markings.paint_plan(brush, @course, stretch, @run.plan)
}

// The ghost fades as it nears the camera, and before a wall could come between them.
fn Scene.paint_ghost(self, brush: Brush, ghost: Run) {
  chassis = bobsled.chassis_of(@course, ghost, @seconds)
  depth = brush.camera.view_of(chassis.origin).z
  brush.pen.global_alpha = 0.55 * (ease(depth, 3.0, 6.0) - ease(depth, 30.0, 45.0))
  bobsled.paint_hull(brush, chassis, gold)
}

fn Scene.paint_team(self, brush: Brush) {
  chassis = bobsled.chassis_of(@course, @run, @seconds)
  bobsled.paint_shadow(brush, @course, @run, @seconds)
  bobsled.paint_hull(brush, chassis, team_color)
  for seat, athlete in @run.plan.order {
    figures.pose_of(@course, @run, seat, chassis, @seconds).paint(brush, athlete)
  }

  bobsled.paint_spray(brush, @course, @run, @seconds)
}

// Each piece comes with its distance from the camera, and the farthest is first.
fn pieces_in_view(
  brush: Brush,
  course: Course,
  props: [Prop],
  distance: F64,
) -> List<(F64, Piece)> {
  lens = brush.camera
  var pieces = List<(F64, Piece)>()
  for index, prop in props {
    range = (prop.foot - lens.eye).length()
    if range < sight and lens.might_see(prop.foot, 4.0) { pieces.push((range, :prop(index))) }
  }

  // Slices start at fixed places on the track, or they would crawl along with the sled.
  start = (max(distance - 16.0, -lead_in) / 4.0).floor().to_int_clamped(-99, 9999) * 4
  var from = start
  while F64(from) < min(distance + sight, course.track.length + run_out) {
    to = from + if from - start < detailed_range { 2 } else { 4 }
    middle = course.at(F64(from + to) / 2.0).floor
    if lens.might_see(middle, 6.0) {
      pieces.push(((middle - lens.eye).length(), :slice(from, to)))
    }

    from = to
  }

  pieces.sort_with((a, b) => a.0 > b.0)
  pieces
}
