// The shapes that make up one frame.
import math { tau }
import shading { Rgb, Vec2, direction, vec2, white }
import ./shapes { Finish, Shape, oval, rod }

// Later shapes cover earlier ones. Shadows fall only on the floor, and glows add their own light.
pub type Sketch {
  pub readonly shapes: List<Shape> = [],
  pub readonly shadows: List<Shape> = [],
  pub readonly glows: List<Shape> = [],
}

pub fn Sketch.new() -> Sketch { Sketch {} }

// Where something appears that's this high over a point of the floor.
pub fn above(point: Vec2, height: F32) -> Vec2 { point - vec2(0, height) }

pub fn Sketch.add(edit self, shape: Shape) { @shapes.push(shape) }

pub fn Sketch.add_shadow(edit self, shape: Shape) { @shadows.push(shape) }

pub fn Sketch.add_round_shadow(edit self, center: Vec2, radius: F32) {
  @add_shadow(oval(center, vec2(radius, radius * 0.85), white).blurred(3))
}

pub fn Sketch.add_glow(edit self, shape: Shape) { @glows.push(shape) }

pub fn Sketch.add_curve(
  edit self,
  points: [Vec2],
  radius: F32,
  color: Rgb,
  finish: Finish = :tube,
) {
  for k in 1..points.size {
    @add(rod(points[k - 1], points[k], radius, color, finish: finish))
  }
}

// The dashes creep around the ring as time passes.
pub fn Sketch.add_dashed_ring(
  edit self,
  center: Vec2,
  radius: F32,
  color: Rgb,
  weight: F32,
  time: F32,
) {
  for k in 0..14 {
    angle = (F32(k) + time) * tau / 14
    @add(
      rod(
        center + direction(angle) * radius,
        center + direction(angle + 0.2) * radius,
        weight,
        color,
        finish: :flat,
      )
    )
  }
}
