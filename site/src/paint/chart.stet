// The track straightened out and seen from above, with the line that each run took. The start is
// on the left, so the left wall is at the top.
import browser
import ../rules/course { Course, high_lip }
import ../rules/run { Run }
import ../rules/sled { Sled }
import ../rules/timing { Section }
import ./brush { dot, fitted_pen, trace_path }
import ./camera { Pixel }
import ./color { Color, gold, hex, ink, white }
import ./figures { suit_color }

// These many pixels are left above and below the ice, for the names of the bends and sections.
const margin = 18.0

const label_color = hex(0xa3b1d1)

// `newest` is drawn as far as `seconds`.
pub data Lines { earlier: [Run], ghost: read Run?, newest: read Run?, seconds: F64 }

data Chart { pen: CanvasRenderingContext2D, length: F64, width: F64, height: F64 }

fn Chart.pixel(self, distance: F64, swing: F64) -> Pixel {
  Pixel {
    x: distance / @length * @width,
    y: @height / 2.0 + swing / high_lip * (@height / 2.0 - margin),
  }
}

fn Chart.place(self, sled: Sled) -> Pixel { @pixel(sled.distance, sled.swing) }

pub fn paint_chart(canvas: HTMLCanvasElement, course: Course, lines: Lines) {
  pen = fitted_pen(canvas) else return
  (width, height) = (F64(canvas.client_width), F64(canvas.client_height))
  chart = Chart { pen, length: course.track.length, width, height }
  pen.clear_rect(0, 0, width, height)
  chart.paint_ice(course)
  chart.paint_labels(course)
  for run in lines.earlier { chart.paint_line(run, run.duration(), 1.2, hex(0x7f9bd1)) }
  if lines.ghost is some(run) { chart.paint_line(run, run.duration(), 2.5, gold) }
  if lines.newest is some(run) {
    chart.paint_line(run, lines.seconds, 3.0, white)
    chart.paint_incidents(run, lines.seconds)
  }
}

fn Chart.paint_ice(self, course: Course) {
  distances = List.filled_by(201, step => @length * F64(step) / 200.0)
  left = distances.map(distance => @pixel(distance, course.at(distance).left_lip))
  right = distances.reversed().map(distance => @pixel(distance, course.at(distance).right_lip))
  walls = @pen.create_linear_gradient(0, margin, 0, @height - margin)
  for (share, code) in [(0.0, 0x3566ad), (0.5, 0x1b2f5c), (1.0, 0x3566ad)] {
    walls.add_color_stop(share, hex(u32(code)).css())
  }

  trace_path(@pen, left + right)
  @pen.fill_style = walls
  @pen.fill()
}

fn Chart.paint_labels(self, course: Course) {
  @pen.font = "{if @width < 500.0 { 9 } else { 11 }}px system-ui, sans-serif"
  @pen.text_align = :center
  @pen.text_baseline = :middle
  @pen.fill_style = label_color.css()
  for bend in course.track.bends() {
    @pen.fill_text(bend.name, @pixel((bend.from + bend.to) / 2.0, 0.0).x, margin / 2.0 - 1.0)
  }

  var from = 0.0
  for index, gate in course.track.gates() {
    x = @pixel(gate, 0.0).x
    @pen.fill_style = label_color.css()
    @pen.fill_text(Section.all[index].label, (from + x) / 2.0, @height - margin / 2.0 + 2.0)
    @pen.fill_style = label_color.css(opacity: 0.35)
    @pen.fill_rect(x - 1.0, margin, 1, @height - margin)
    from = x
  }
}

fn Chart.paint_line(self, run: Run, seconds: F64, thickness: F64, color: Color) {
  end = min(seconds, run.end_of_race())
  steps = (end / 0.06).ceil().to_int_clamped(1, 9999)
  trace_path(
    @pen,
    List.filled_by(steps + 1, step => @place(run.frame_at(end * F64(step) / F64(steps)).sled)),
  )
  @pen.line_width = thickness
  @pen.stroke_style = color.css()
  @pen.stroke()
}

// Each jump is a pin in the athlete's color, whose head is hollow for a miss. Two marks can be a
// pixel apart, so each seat's head has a row of its own above the start. Each blow to the lip is
// red.
fn Chart.paint_incidents(self, run: Run, seconds: F64) {
  for takeoff in run.takeoffs() {
    if takeoff.seconds > seconds { continue }
    (foot, suit) = (@place(takeoff.sled), suit_color(takeoff.jump.athlete).css())
    head = Pixel { x: foot.x, y: 5.0 + 10.0 * F64(takeoff.seat) }
    @pen.fill_style = suit
    @pen.fill_rect(head.x - 0.5, head.y, 1, foot.y - head.y)
    dot(@pen, head, 4.5, suit)
    if not takeoff.is_aboard { dot(@pen, head, 2.8, ink.css()) }
  }

  for blow in run.blows() {
    if blow.seconds <= seconds { dot(@pen, @place(blow.sled), 6.0, hex(0xff4d4f).css()) }
  }

  if seconds < run.end_of_race() {
    dot(@pen, @place(run.frame_at(seconds).sled), 5.0, white.css())
  }
}
