// The window over the counter, and the sky outside it.
import shading { Rgb, Vec2, random, sin, srgb, vec2, white }
import ./light { Light, window_x }
import ./shapes { box, cone, disc, oval, rod }
import ./sketch { Sketch }

const center: Vec2 = vec2(window_x, -69)
const half: Vec2 = vec2(39, 17)

const paintwork: Rgb = srgb(0xfbf6ea)
const curtain: Rgb = srgb(0xd2604f)
const day_sky: Rgb = srgb(0x9fd8fa)
const dusk_sky: Rgb = srgb(0xffa878)
const night_sky: Rgb = srgb(0x1c2c72)
const sun: Rgb = srgb(0xfff2b0)

pub fn add(edit sketch: Sketch, light: Light) {
  sketch.add(box(center, half + 3, paintwork, finish: :domed))
  add_sky(edit sketch, light)
  sketch.add(box(center, vec2(half.x, 0.8), paintwork))
  for side in [F32(-1), 1] {
    sketch.add(box(center + vec2(side * half.x / 3, 0), vec2(0.8, half.y), paintwork))
    add_curtain(edit sketch, side, light.time)
  }

  sketch.add(rod(center + vec2(-52, -20), center + vec2(52, -20), 1, curtain * 0.25))
}

// The same disc is the sun by day and the moon by night, and is opposite to where the beam falls.
fn add_sky(edit sketch: Sketch, light: Light) {
  sketch.add(box(center, half, day_sky.mix(night_sky, light.night).mix(dusk_sky, light.dusk * 0.8)))
  for k in 0..18 {
    star = center + (vec2(random(k), random(k + 50)) * 2 - 1) * (half - 1)
    sketch.add(
      disc(star, 0.4, white * 2)
        .faded(light.night.powi(3) * (0.7 + sin(light.time * 2 + F32(k)) * 0.3))
    )
  }

  sketch.add(disc(center + vec2(light.slant * -60, light.slant.powi(2) * 24 - 9), 4.6, sun * 1.7))
  for k in 0..6 {
    drift = sin(light.time * 0.026 + F32(k / 3) * 2.6) * 25
    puff = center + vec2(drift + F32(k % 3) * 5 - 5, F32(k / 3) * 14 - 5 - F32(k % 3 % 2) * 2)
    sketch.add(oval(puff, vec2(5.5, 2.6), white * 1.1).faded((1 - light.night).powi(2)))
  }
}

fn add_curtain(edit sketch: Sketch, side: F32, time: F32) {
  for fold in 0..4 {
    top = center + vec2(side * (35 + F32(fold) * 4), -20)
    hem = center + vec2(side * (41 + F32(fold) * 2.4) + sin(time * 0.8 + F32(fold)) * 0.5, 19)
    sketch.add(cone(top, hem, 2.7, 1.7, curtain))
  }
}
