// The light in the room. Everything is colored by it, which makes the parts look like one place.
import math { tau }
import shading { Rgb, Vec2, abs, cos, exp, fract, rgb, sin, smoothstep, vec2, white }
import ../rules/tiles

pub const window_x: F32 = tiles.width / 2
pub const fire_at: Vec2 = vec2(42, -19)
pub const day_seconds = 240

const noon: Rgb = rgb(0.9, 0.88, 0.88)
const midnight: Rgb = rgb(0.13, 0.18, 0.4)
const mop_glow: Rgb = rgb(0.75, 0.56, 0.2)
const sunbeam: Rgb = rgb(0.26, 0.23, 0.12)
const sunset: Rgb = rgb(0.5, 0.2, 0.03)
const moonbeam: Rgb = rgb(0.05, 0.1, 0.18)
const firelight: Rgb = rgb(1.25, 0.5, 0.03)

// `time` is the seconds since the morning. `slant` is how far the window's beam moves sideways for
// each cell that it comes into the room. `night`, `dusk` and `fire` run from 0 to 1. At night the
// mop glows.
pub data Light { time: F32, night: F32, dusk: F32, fire: F32, slant: F32, mop_at: Vec2 }

pub fn Light.new(time: F32, mop_at: Vec2) -> Light {
  angle = (time / day_seconds - 0.2) * tau
  night = smoothstep(-0.2, -0.65, cos(angle))
  flicker = 0.85 + sin(time * 7) * 0.08 + sin(time * 11.3) * 0.07
  Light {
    time,
    night,
    dusk: 4 * night * (1 - night),
    fire: flicker * (0.3 + night * 0.7),
    slant: sin(angle) * 0.5,
    mop_at,
  }
}

// `shadow` runs from 0 in the open to 1 in full shade.
pub fn Light.at(self, point: Vec2, shadow: F32) -> Rgb {
  corner = smoothstep(150 - @night * 110, 400 - @night * 110, (point - vec2(window_x, 60)).length())
  ambient = noon.mix(midnight, @night) * white.mix(rgb(0.34, 0.36, 0.42), corner)
  beam = sunbeam.mix(moonbeam, @night).mix(sunset, @dusk) * @beam_at(point)
  glow = firelight * (@fire * exp((point - fire_at).length() / -42))
  halo = mop_glow * (@night * exp((point - @mop_at).length_squared() / -3000))
  (ambient + halo) * white.mix(rgb(0.56, 0.56, 0.66), shadow) + (beam + glow) * (1 - shadow)
}

// Things that stand up catch more of the night's light than the floor does, so they can be found.
pub fn Light.on_figure(self, point: Vec2) -> Rgb { @at(point, 0) + rgb(0.17, 0.13, 0.12) * @night }

// How much of the light from the window's six panes falls on a point of the floor.
fn Light.beam_at(self, point: Vec2) -> F32 {
  row = (point.y - 26) / 66
  if not (0 < row < 2) { return 0 }
  column = (point.x - window_x - point.y * @slant) / (36 + point.y * 0.1) + 1.5
  if not (0 < column < 3) { return 0 }
  blur = 0.03 + row * 0.025
  smoothstep(0.48, 0.48 - blur * 1.5, abs(fract(column) - 0.5))
    * smoothstep(0.49, 0.49 - blur, abs(fract(row) - 0.5))
}
