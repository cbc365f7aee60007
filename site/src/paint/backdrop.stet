// The sky, the mountains and the snow, which are too far off to move except as the camera turns.
import browser
import math { pi, tau }
import ./brush { Brush, dot, scatter, trace_path }
import ./camera { Pixel }
import ./color { Color, hex, white }

pub fn paint_backdrop(brush: Brush) {
  (camera, weather) = (brush.camera, brush.weather)

  // The track runs downhill, so the foot of the mountains is below the level horizon.
  foot = camera.horizon() + camera.zoom * 0.09
  paint_band(brush, 0.0, foot, weather.zenith, weather.horizon)
  match weather.light {
    :sun(height, color) => paint_sun(brush, foot - (height + 0.07) * camera.zoom, color)
    :aurora => paint_night(brush, foot)
  }

  paint_range(brush, foot, 46, 0.17, weather.rock.mixed(weather.horizon, 0.5))
  paint_range(brush, foot, 29, 0.125, weather.rock.mixed(weather.haze, 0.12))
  paint_mist(brush, foot)
  paint_band(brush, foot, foot + camera.zoom * 0.3, weather.haze, weather.snow)
}

// Fills from `top` to the bottom of the canvas, with a fade that ends at `fade_end`.
fn paint_band(brush: Brush, top: F64, fade_end: F64, from: Color, to: Color) {
  fade = brush.pen.create_linear_gradient(0, top, 0, fade_end)
  fade.add_color_stop(0, from.css())
  fade.add_color_stop(1, to.css())
  brush.pen.fill_style = fade
  brush.pen.fill_rect(0, top, brush.camera.width, brush.camera.height - top)
}

fn paint_mist(brush: Brush, foot: F64) {
  top = foot - brush.camera.zoom * 0.06
  fade = brush.pen.create_linear_gradient(0, top, 0, foot)
  fade.add_color_stop(0, brush.weather.haze.css(opacity: 0.0))
  fade.add_color_stop(1, brush.weather.haze.css())
  brush.pen.fill_style = fade
  brush.pen.fill_rect(0, top, brush.camera.width, foot - top + 1.0)
}

// How far across the canvas a compass bearing is.
fn bearing_x(brush: Brush, bearing: F64) -> F64 {
  turn = (bearing - brush.camera.heading() + pi).floor_mod(tau) - pi
  brush.camera.width / 2.0 + turn * brush.camera.zoom
}

fn paint_sun(brush: Brush, y: F64, color: Color) {
  (x, radius) = (bearing_x(brush, 0.33), brush.camera.zoom * 0.4)
  glow = brush.pen.create_radial_gradient(x, y, 0, x, y, radius)
  glow.add_color_stop(0.09, color.css())
  glow.add_color_stop(0.1, color.css(opacity: 0.55))
  glow.add_color_stop(0.4, color.css(opacity: 0.14))
  glow.add_color_stop(1, color.css(opacity: 0.0))
  brush.pen.fill_style = glow
  brush.pen.fill_rect(x - radius, y - radius, radius * 2.0, radius * 2.0)
}

fn paint_night(brush: Brush, foot: F64) {
  zoom = brush.camera.zoom
  for star in 0..260 {
    place = Pixel {
      x: bearing_x(brush, scatter(star, 1) * tau),
      y: foot - scatter(star, 2) * zoom * 0.6,
    }

    if 0.0 < place.x < brush.camera.width {
      dot(brush.pen, place, 0.4 + scatter(star, 3), white.css(opacity: 0.7))
    }
  }

  // The aurora is one strip of glow, painted side by side at wavering heights.
  glow = brush.pen.create_linear_gradient(0, -0.2 * zoom, 0, 0)
  glow.add_color_stop(0, hex(0x8a5cff).css(opacity: 0.0))
  glow.add_color_stop(0.85, hex(0x46f5b0).css(opacity: 0.5))
  glow.add_color_stop(1, hex(0x46f5b0).css(opacity: 0.0))
  brush.pen.fill_style = glow
  for x in 0..brush.camera.width.to_int_clamped(0, 8192) by 4 {
    bearing = brush.camera.heading() + (F64(x) - brush.camera.width / 2.0) / zoom
    lift = 0.19 + 0.035 * (bearing * 5.0).sin() + 0.015 * (bearing * 13.0).sin()
    brush.pen.save()
    brush.pen.global_alpha = 0.75 + 0.25 * (bearing * 37.0).sin() * (bearing * 9.0).cos()
    brush.pen.translate(x, foot - lift * zoom)
    brush.pen.fill_rect(0, -0.2 * zoom, 4, 0.2 * zoom)
    brush.pen.restore()
  }
}

// A ring of peaks, each with a shaded side and a cap of snow.
fn paint_range(brush: Brush, foot: F64, peaks: Int, tallest: F64, rock: Color) {
  snow = rock.mixed(brush.weather.snow, 0.8)
  for peak in 0..peaks {
    x = bearing_x(brush, (F64(peak) + 0.8 * scatter(peak, peaks)) * tau / F64(peaks))
    height = brush.camera.zoom * tallest * (0.55 + 0.6 * scatter(peak, peaks + 1))
    if x < -2.0 * height or x > brush.camera.width + 2.0 * height { continue }
    top = Pixel { x, y: foot - height }
    paint_face(brush, top, height, [(-1.5, 1.0), (1.5, 1.0)], rock.css())
    cap = [(-0.6, 0.4), (-0.3, 0.33), (-0.14, 0.48), (0.1, 0.34), (0.33, 0.46), (0.54, 0.36)]
    paint_face(brush, top, height, cap, snow.css())
    shadow = [(-1.5, 1.0), (-0.2, 1.0), (0.05, 0.6), (-0.1, 0.3)]
    paint_face(brush, top, height, shadow, brush.weather.rock.css(opacity: 0.35))
  }
}

// `corners` go on from the summit, and are measured from it in mountain heights.
fn paint_face(brush: Brush, top: Pixel, height: F64, corners: [(F64, F64)], color: Str) {
  trace_path(brush.pen, corners.map(((x, y)) => Pixel {
    x: top.x + x * height,
    y: top.y + y * height,
  }))

  brush.pen.line_to(top.x, top.y)
  brush.pen.fill_style = color
  brush.pen.fill()
}
