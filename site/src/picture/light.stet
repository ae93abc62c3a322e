// The light in the room. Everything is colored by it, which makes the parts look like one place.
import shading { Rgb, Vec2, abs, fract, rgb, smoothstep, vec2 }
import ../rules/tiles

pub const window_x: F32 = tiles.width / 2

// `slant` is how far the window's beam moves sideways for each cell that it comes into the room.
pub data Light { ambient: Rgb, beam: Rgb, slant: F32 }

pub fn Light.new() -> Light {
  Light { ambient: rgb(0.8, 0.78, 0.8), beam: rgb(0.3, 0.25, 0.13), slant: -0.45 }
}

// `shadow` runs from 0 in the open to 1 in full shade.
pub fn Light.at(self, point: Vec2, shadow: F32) -> Rgb {
  dimming = 1 - 0.6 * smoothstep(130, 380, (point - vec2(window_x, 70)).length())
  shade = rgb(1, 1, 1).mix(rgb(0.56, 0.56, 0.66), shadow)
  @ambient * shade * dimming + @beam * (@beam_at(point) * (1 - shadow))
}

// How much of the light from the window's six panes falls on a point of the floor.
pub fn Light.beam_at(self, point: Vec2) -> F32 {
  pane =
    vec2((point.x - window_x - point.y * @slant) / (36 + point.y * 0.1) + 1.5, (point.y - 26) / 66)
  if not (0 < pane.x < 3 and 0 < pane.y < 2) { return 0 }
  blur = 0.02 + pane.y * 0.02
  smoothstep(0.48, 0.48 - blur * 1.5, abs(fract(pane.x) - 0.5))
    * smoothstep(0.49, 0.49 - blur, abs(fract(pane.y) - 0.5))
}
