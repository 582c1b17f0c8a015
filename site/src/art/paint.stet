// Colors, shapes and the camera, which all the other drawing shares.
import math { tau }
import shading { Camera2d, Rgb, Rgba, Vec2, cos, rgb, saturate, smoothstep, srgb, vec2 }
import ../rules/flavor { Flavor }

const sugar_colors: List<Rgb> = Flavor.all.map(flavor => srgb(flavor.hex))

pub fn color_of(flavor: Flavor) -> Rgb { sugar_colors[Int(flavor)] }

// Goes once round a wheel of candy colors as `turns` goes up by one.
pub fn hue(turns: F32) -> Rgb {
  (rgb(0, 0.33, 0.67) + turns).map(part => (0.55 + 0.45 * cos(part * tau)).powi(2)) * rgb(
    1,
    0.62,
    1,
  ) + rgb(0.14, 0.05, 0.08)
}

// What a shader needs to know about the frame. `pixel` is the size of one, in centimeters.
pub data Stage { camera: Camera2d, pixel: F32, time: F32 }

// The bowl always fits, with room below it for the controls. A tall window shows more of the fair.
pub fn camera_for(aspect: F32) -> Camera2d {
  size = vec2(aspect, 1) * max(122, 126 / aspect)
  bottom = 57 + (size.y - 122) * 0.5
  Camera2d { top_left: vec2(size.x / -2, bottom - size.y), size }
}

// How much of a pixel a shape covers, given the distance to its edge, which is negative inside.
pub fn Stage.cover(self, distance: F32) -> F32 { smoothstep(@pixel, -@pixel, distance) }

// Roughly the distance to an ellipse's edge. It's exact on the edge, which is where it matters.
pub fn to_ellipse(at: Vec2, radii: Vec2) -> F32 {
  scaled = (at / radii).length()
  (scaled - 1) * scaled / max((at / (radii * radii)).length(), 0.0001)
}

pub fn to_rounded_box(at: Vec2, half_size: Vec2, corner: F32) -> F32 {
  past = at.abs() - half_size + corner
  past.max(Vec2.zero()).length() + min(max(past.x, past.y), 0) - corner
}

pub fn to_segment(at: Vec2, from: Vec2, to: Vec2) -> F32 {
  along = saturate((at - from).dot(to - from) / (to - from).length_squared())
  (at - from.mix(to, along)).length()
}

// A bump that's 1.0 at zero, and has nearly gone at `width` on each side.
pub fn bump(x: F32, width: F32) -> F32 { (-3 * x * x / (width * width)).exp() }

// Paints a color over a premultiplied one.
pub fn over(below: Rgba, color: Rgb, alpha: F32) -> Rgba { below.mix(color.opaque(), alpha) }
