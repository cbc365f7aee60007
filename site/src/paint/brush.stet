// Paints shapes that are given in the world's meters, and fades them into the haze with distance.
import browser
import math { tau }
import ../rules/space { Vector, ease }
import ./camera { Camera, Pixel, nearest }
import ./color { Color }
import ./weather { Weather }

// The haze hides everything beyond this many meters.
pub const sight = 170.0

pub data Brush { pen: CanvasRenderingContext2D, camera: Camera, weather: Weather }

// Sizes a canvas to match its box on the page, and returns a pen that works in CSS pixels.
pub fn fitted_pen(canvas: HTMLCanvasElement) -> CanvasRenderingContext2D? {
  pen = try canvas.get_context("2d")
  ratio = min(window.device_pixel_ratio, 2.0)
  width = (F64(canvas.client_width) * ratio).round().to_int_clamped(0, 8192)
  height = (F64(canvas.client_height) * ratio).round().to_int_clamped(0, 8192)
  if width == 0 or height == 0 { return none }
  if canvas.width != width { canvas.width = width }
  if canvas.height != height { canvas.height = height }
  pen.set_transform(ratio, 0, 0, ratio, 0, 0)
  pen.line_cap = :round
  pen.line_join = :round
  pen
}

pub fn trace_path(pen: CanvasRenderingContext2D, pixels: [Pixel]) {
  pen.begin_path()
  for pixel in pixels { pen.line_to(pixel.x, pixel.y) }
}

pub fn dot(pen: CanvasRenderingContext2D, center: Pixel, radius: F64, color: Str) {
  pen.fill_style = color
  pen.begin_path()
  pen.arc(center.x, center.y, radius, 0, tau)
  pen.fill()
}

// A number from 0 to 1 that looks random, and is always the same for the same arguments.
pub fn scatter(index: Int, salt: Int) -> F64 {
  ((F64(index) * 12.9898 + F64(salt) * 78.233).sin() * 43758.5453).floor_mod(1.0)
}

fn Brush.hazy(self, color: Color, place: Vector) -> Color {
  color.mixed(@weather.haze, ease((place - @camera.eye).length(), 12.0, sight))
}

pub fn Brush.shape(self, corners: [Vector], color: Color, opacity: F64 = 1.0) {
  pixels = @camera.outline(corners)
  if pixels.size < 3 { return }
  trace_path(@pen, pixels)
  @pen.fill_style = @hazy(color, corners[0]).css(opacity: opacity)
  @pen.fill()
}

// Paints a part of a larger surface, if its front is toward the camera. From the front, its corners
// go clockwise.
pub fn Brush.facet(self, corners: [Vector], color: Color) {
  front = (corners[2] - corners[0]).cross(corners[3] - corners[1])
  if front.dot(@camera.eye - corners[0]) < 0.0 { return }
  pixels = @camera.outline(corners)
  if pixels.size < 3 { return }

  // Spreading each corner a little hides the hairline between one facet and the next.
  middle_x = pixels.sum(pixel => pixel.x) / F64(pixels.size)
  middle_y = pixels.sum(pixel => pixel.y) / F64(pixels.size)
  @pen.begin_path()
  for pixel in pixels {
    @pen.line_to(
      pixel.x + 0.6.copysign(pixel.x - middle_x),
      pixel.y + 0.6.copysign(pixel.y - middle_y),
    )
  }

  @pen.fill_style = @hazy(color, corners[0]).css()
  @pen.fill()
}

pub fn Brush.rod(self, from: Vector, to: Vector, thickness: F64, color: Color) {
  (start, end) = (@camera.view_of(from), @camera.view_of(to))
  if min(start.z, end.z) < nearest { return }
  trace_path(@pen, [@camera.flatten(start), @camera.flatten(end)])
  @pen.line_width = thickness * @camera.zoom * 2.0 / (start.z + end.z)
  @pen.stroke_style = @hazy(color, from).css()
  @pen.stroke()
}

pub fn Brush.ball(self, center: Vector, radius: F64, color: Color, opacity: F64 = 1.0) {
  seen = @camera.view_of(center)
  if seen.z < nearest { return }
  paint = @hazy(color, center).css(opacity: opacity)
  dot(@pen, @camera.flatten(seen), radius * @camera.zoom / seen.z, paint)
}

pub fn Brush.words(self, text: Str, center: Vector, height: F64, color: Color) {
  seen = @camera.view_of(center)
  if seen.z < 2.0 { return }

  // Scaling one size of font spares the browser from preparing a new one for every frame.
  (pixel, scale) = (@camera.flatten(seen), height * @camera.zoom / seen.z / 32.0)
  @pen.save()
  @pen.transform(scale, 0, 0, scale, pixel.x, pixel.y)
  @pen.font = "italic 800 32px system-ui, sans-serif"
  @pen.text_align = :center
  @pen.text_baseline = :middle
  @pen.fill_style = @hazy(color, center).css()
  @pen.fill_text(text, 0, 0)
  @pen.restore()
}
