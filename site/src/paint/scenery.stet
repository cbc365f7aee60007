// What stands beside the track: trees, spectators, signs and the timing gates.
import ../rules/course { Course, Station }
import ../rules/space { Vector, up }
import ./brush { Brush, scatter }
import ./color { Color, hex, ink, white }
import ./ice { ground_height }

pub type Kind = tree(height: F64) | spectator(number: Int) | sign(Text) | gate(Text, across: Vector)

pub data Prop { foot: Vector, kind: Kind }

const coat_colors = [0xe5383b, 0xffb703, 0x3a86ff, 0x8338ec, 0x06a77d, 0xfb5607]
const banner_color = hex(0xd62839)

pub fn props_of(course: Course) -> List<Prop> {
  var props = trees(course)
  for number, distance in course.track.gates() {
    station = course.at(distance)
    label = if number == 3 { "FINISH" } else { "SPLIT {number + 1}" }
    props.push(Prop { foot: beside(station, 0.0), kind: :gate(label, station.right()) })
  }

  for bend in course.track.bends() {
    foot = beside(course.at(bend.from + 4.0), -6.0 * bend.radius.sign())
    props.push(Prop { foot, kind: :sign(bend.name) })
    props.append(crowd(course, bend.from + 10.0, bend.radius.sign(), 14))
  }

  for side in [-1.0, 1.0] {
    props.append(crowd(course, 8.0, side, 22))
    props.append(crowd(course, course.track.length + 2.0, side, 40))
  }

  props
}

fn beside(station: Station, meters_right: F64) -> Vector {
  station.floor + station.right() * meters_right + up * ground_height
}

fn trees(course: Course) -> List<Prop> {
  var planted = List<Prop>()
  for number in 0..course.stations.size {
    side = if number % 2 == 0 { 1.0 } else { -1.0 }
    foot = beside(course.stations[number], side * (9.0 + 42.0 * scatter(number, 4).powi(2)))
    if scatter(number, 5) < 0.7 and is_clear_of_ice(course, foot) {
      planted.push(Prop { foot, kind: :tree(3.2 + 3.8 * scatter(number, 6)) })
    }
  }

  planted
}

// The track doubles back, so a place beside one stretch can be on top of another.
fn is_clear_of_ice(course: Course, foot: Vector) -> Bool {
  for index in 0..course.stations.size by 4 {
    offset = course.stations[index].floor - foot
    if offset.x * offset.x + offset.z * offset.z < 64.0 { return false }
  }

  true
}

fn crowd(course: Course, from: F64, side: F64, size: Int) -> List<Prop> {
  List.filled_by(size, place => {
    number = place + (from * 7.0 + side).to_int_clamped(0, 99_999)
    station = course.at(from + F64(place) * 1.5 + scatter(number, 7))
    Prop {
      foot: beside(station, side * (4.8 + 2.2 * scatter(number, 8))),
      kind: :spectator(number),
    }
  })
}

// `seconds` is the time on the race's clock, to which the spectators jump up and down.
pub fn Prop.paint(self, brush: Brush, seconds: F64) {
  match @kind {
    :tree(height) => paint_tree(brush, @foot, height)
    :spectator(number) => paint_spectator(brush, @foot, number, seconds)
    :sign(name) => {
      brush.rod(@foot, @foot + up * 3.4, 0.14, ink)
      paint_board(brush, name, @foot + up * 3.6, brush.camera.right * 1.9, ink)
    }
    :gate(label, across) => {
      for side in [-3.3, 3.3] {
        brush.rod(@foot + across * side, @foot + across * side + up * 5.0, 0.2, ink)
      }

      paint_board(brush, label, @foot + up * 4.9, across * 3.5, banner_color)
    }
  }
}

fn paint_board(brush: Brush, text: Str, center: Vector, half_width: Vector, color: Color) {
  (left, right, rise) = (center - half_width, center + half_width, up * 0.5)
  brush.shape([left - rise, left + rise, right + rise, right - rise], color)
  brush.words(text, center, 0.17 * half_width.length() + 0.22, white)
}

fn paint_tree(brush: Brush, foot: Vector, height: F64) {
  (pine, snow) = (brush.weather.pine, brush.weather.snow)
  brush.rod(foot, foot + up * (0.2 * height), 0.06 * height, pine.mixed(ink, 0.6))
  for tier in 0..3 {
    base = foot + up * (height * (0.13 + 0.24 * F64(tier)))
    tip = base + up * (height * 0.44)
    spread = brush.camera.right * (height * (0.27 - 0.06 * F64(tier)))
    brush.shape([base - spread, tip, base + spread], pine)
    brush.shape(
      [base + spread, tip, base + spread * 0.25 + up * (0.07 * height)],
      pine.mixed(snow, 0.6),
    )
  }
}

fn paint_spectator(brush: Brush, foot: Vector, number: Int, seconds: F64) {
  coat = hex(u32(coat_colors[number.floor_mod(6)])).mixed(brush.weather.haze, 0.15)
  feet = foot + up * (0.2 * (seconds * (5.0 + 3.0 * scatter(number, 9))).sin().abs())
  brush.rod(feet, feet + up * 0.6, 0.28, ink)
  brush.rod(feet + up * 0.7, feet + up * 1.05, 0.46, coat)
  brush.ball(feet + up * 1.5, 0.17, coat)
  brush.ball(feet + up * 1.41, 0.15, hex(0xf2c6a0).mixed(hex(0x6b4226), scatter(number, 10)))
}
