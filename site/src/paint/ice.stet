// The trough, which is painted in slices from the farthest to the nearest.
import ../rules/course { Station }
import ../rules/space { Vector, blend, up }
import ./brush { Brush }
import ./color { hex, white }

// The snow beside the track is this many meters above the bottom of the trough.
pub const ground_height = 0.5

const lip_colors = [hex(0xe5383b), white]

// `stripe` counts slices along the track. Shading them by turns is what gives a sense of speed.
pub fn paint_slice(brush: Brush, near: Station, far: Station, stripe: Int, facets: Int) {
  for facet in 0..facets {
    // Each facet runs on under the next, so that the dark of the night can't show between them.
    (left, right) = (F64(facet) / F64(facets), min(1.0, (F64(facet) + 1.25) / F64(facets)))
    swing = blend(near.left_lip, near.right_lip, (left + right) / 2.0)
    shade = 0.5 - 0.44 * (swing - 0.2).cos() + 0.22 * swing.abs() + 0.03 * F64(stripe.floor_mod(2))
    color = brush.weather.lit_ice.mixed(brush.weather.shaded_ice, shade)
    brush.facet(
      [across(near, left), across(far, left), across(far, right), across(near, right)],
      color,
    )
  }

  lip_color = lip_colors[stripe.floor_div(2).floor_mod(2)].mixed(brush.weather.snow, 0.12)
  bank_color = brush.weather.snow.mixed(brush.weather.shaded_ice, 0.1)
  (near_left, far_left) = (edge(near, -1.0), edge(far, -1.0))
  (near_right, far_right) = (edge(near, 1.0), edge(far, 1.0))
  for part, color in [lip_color, bank_color] {
    brush.facet([near_left[part + 1], far_left[part + 1], far_left[part], near_left[part]], color)
    brush.facet(
      [near_right[part], far_right[part], far_right[part + 1], near_right[part + 1]],
      color,
    )
  }
}

// The point that's a share of the way from the left lip to the right one.
fn across(station: Station, share: F64) -> Vector {
  station.surface(blend(station.left_lip, station.right_lip, share))
}

// The lip, the outer edge of its painted rail, and the foot of the snow bank behind that.
fn edge(station: Station, side: F64) -> [Vector; 3] {
  lip = station.surface(if side < 0.0 { station.left_lip } else { station.right_lip })
  rail = lip + station.right() * (0.26 * side) + up * 0.1
  [lip, rail, station.floor + station.right() * (4.2 * side) + up * ground_height]
}
