// The colors of dirt. The floor, the strands and the buckets all use these.
import shading { Rgb, Rgba, exp, rgb, rgba, smoothstep, sqrt }
import ../rules/wash { Wash }

// How much red, green and blue each kind takes out of the light. They mix as pigments do, so blue
// and yellow make green.
const jam: Rgb = rgb(0.7, 4.6, 3.1)
const soot: Rgb = rgb(3.7, 3.7, 3.45)
const blue_paint: Rgb = rgb(4.8, 1.75, 0.4)
const yellow_paint: Rgb = rgb(0.0, 0.6, 5.2)

// How strongly each kind shows, from 0 to 1, in the four channels. The scale favors small amounts,
// so that a faint streak and a thick spill can be seen in the same picture.
pub fn strengths(wash: Wash, thickness: F32) -> Rgba {
  rgba(
    strength(F32(wash.jam) * thickness),
    strength(F32(wash.soot) * thickness),
    strength(F32(wash.blue_paint) * thickness),
    strength(F32(wash.yellow_paint) * thickness),
  )
}

fn strength(amount: F32) -> F32 { sqrt(amount / (amount + 9000)) }

// A little dirt tints a surface, and a lot hides it.
pub fn over(surface: Rgb, dirt: Rgba) -> Rgb {
  absorbed = jam * dirt.r + soot * dirt.g + blue_paint * dirt.b + yellow_paint * dirt.a
  all = dirt.r + dirt.g + dirt.b + dirt.a
  surface.mix(rgb(0.9, 0.9, 0.9), smoothstep(0.2, 0.9, all)) * (absorbed / -max(all, 1)).map(exp)
}
