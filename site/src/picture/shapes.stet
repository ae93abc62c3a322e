// Everything but the floor is put together from ovals, boxes and rods, which one shader draws.
import shading { Quad, Rgb, Vec2, abs, clamp, direction, noise, saturate, sin, smoothstep, vec2 }

pub type Finish = flat | domed | tube | yarn | wood | water

// `half` is half of its size, along `axis` and across it. A box with a `taper` of 1 comes to a
// point at its far end. One that isn't `is_lit` keeps its color by day and night.
pub data Shape {
  center: Vec2,
  half: Vec2,
  color: Rgb,
  finish: Finish,
  axis: Vec2 = vec2(1, 0),
  is_oval: Bool = false,
  corner: F32 = 0,
  taper: F32 = 0,
  opacity: F32 = 1,
  blur: F32 = 0,
  is_lit: Bool = true,
}

pub fn oval(center: Vec2, half: Vec2, color: Rgb, finish: Finish = :flat) -> Shape {
  Shape { center, half, color, finish, is_oval: true }
}

pub fn disc(center: Vec2, radius: F32, color: Rgb, finish: Finish = :flat) -> Shape {
  oval(center, vec2(radius, radius), color, finish: finish)
}

pub fn box(
  center: Vec2,
  half: Vec2,
  color: Rgb,
  finish: Finish = :flat,
  corner: F32 = 0.6,
) -> Shape {
  Shape { center, half, color, finish, corner }
}

pub fn rod(from: Vec2, to: Vec2, radius: F32, color: Rgb, finish: Finish = :tube) -> Shape {
  Shape {
    ..box(
      from.mix(to, 0.5),
      vec2((to - from).length() / 2 + radius, radius),
      color,
      finish: finish,
      corner: radius,
    ),
    axis: (to - from).normalize() else vec2(1, 0),
  }
}

// A rod with flat ends, whose radius changes from one to the other.
pub fn cone(
  from: Vec2,
  to: Vec2,
  radius: F32,
  end_radius: F32,
  color: Rgb,
  finish: Finish = :tube,
) -> Shape {
  Shape {
    ..box(
      from.mix(to, 0.5),
      vec2((to - from).length(), radius + end_radius) / 2,
      color,
      finish: finish,
    ),
    axis: (to - from).normalize() else vec2(1, 0),
    taper: (radius - end_radius) / (radius + end_radius),
  }
}

pub fn Shape.faded(self, opacity: F32) -> Shape { Shape { ..self, opacity: @opacity * opacity } }

pub fn Shape.blurred(self, blur: F32) -> Shape { Shape { ..self, blur } }

pub fn Shape.unlit(self) -> Shape { Shape { ..self, is_lit: false } }

pub fn Shape.turned(self, angle: F32) -> Shape {
  Shape { ..self, axis: @axis.rotate(direction(angle)) }
}

// ## On the GPU

pub fn Shape.quad(self, pixel_size: F32) -> Quad {
  margin = @blur + pixel_size
  Quad {
    center: @center,
    across: @axis * (@half.x + margin),
    down: @axis.perpendicular() * (@half.y * (1 + abs(@taper)) + margin),
  }
}

pub fn Shape.coverage(self, point: Vec2, pixel_size: F32) -> F32 {
  edge = @blur + pixel_size * 0.7
  smoothstep(edge, -edge, @distance(@local(point))) * @opacity
}

pub fn Shape.color_at(self, point: Vec2, time: F32) -> Rgb {
  local = @local(point)
  across = clamp(local.y / @half_width(local), -1, 1)
  lit_side = across * @axis.perpendicular().dot(vec2(0.6, -0.8))
  rim = smoothstep(-1.3, 0, @distance(local))
  match @finish {
    :flat => @color
    :domed => @color * (1 + ((point - @center) / @half.length()).dot(vec2(0.2, -0.45)) - rim * 0.3)
    :tube => @color * (1.05 + lit_side * 0.3 - across * across * 0.5)
    :yarn => @color * (1.03 - across * across * 0.5 + sin(local.x * 4 + local.y * 3) * 0.06)
    :wood => @color * (0.88 + noise(local * vec2(0.09, 1.1)) * 0.24 - rim * 0.25)
    :water => @color * (1 - rim * 0.4) + ripples(local / @half, time * 3) * 0.06
  }
}

fn ripples(place: Vec2, phase: F32) -> F32 {
  saturate(sin(place.length() * 11 + noise(place * 2) * 3 - phase) * 2 - 1)
}

fn Shape.local(self, point: Vec2) -> Vec2 {
  vec2((point - @center).dot(@axis), (point - @center).dot(@axis.perpendicular()))
}

fn Shape.half_width(self, local: Vec2) -> F32 {
  max(@half.y * (1 - @taper * local.x / @half.x), 0.01)
}

// Roughly how far a point is outside the shape. It's negative inside.
fn Shape.distance(self, local: Vec2) -> F32 {
  if @is_oval {
    scaled = local / @half
    return (scaled.length() - 1) * (scaled.length() + 0.001) / ((scaled / @half).length() + 0.0001)
  }

  beyond = local.abs() - vec2(@half.x, @half_width(local)) + @corner
  beyond.max(Vec2.zero()).length() + min(max(beyond.x, beyond.y), 0) - @corner
}
