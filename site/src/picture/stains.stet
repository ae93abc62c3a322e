// The colors of dirt. The floor, the strands and the buckets all use these.
import shading { Rgb, Rgba, exp, rgb, rgba, smoothstep, sqrt, white }
import ../rules/wash { Dirt, Wash }

// How much red, green and blue each kind takes out of the light. They mix as pigments do, so blue
// and yellow make green.
const jam: Rgb = rgb(0.45, 4.4, 2.7)
const soot: Rgb = rgb(3.6, 3.55, 3.2)
const blue_paint: Rgb = rgb(4.8, 1.45, 0.25)
const yellow_paint: Rgb = rgb(0, 0.5, 5.2)

const dishwater: Rgb = rgb(0.68, 0.68, 0.68)

// Dirty water looks as this many units of it would on a cell of the floor.
const depth_seen: F32 = 4500

// With less water than this a stain fades, or a few specks would blacken a strand that has dried.
const nearly_dry: F32 = 20_000

// How strongly each kind shows, from 0 to 1, in the four channels. The curve favors small amounts,
// so that a faint streak and a thick spill can be seen in the same picture.
pub fn strengths_of(amounts: Rgba) -> Rgba {
  rgba(strength(amounts.r), strength(amounts.g), strength(amounts.b), strength(amounts.a))
}

// `scale` is 1 for a cell of the floor, and less for something that holds many cells' worth.
pub fn strengths(wash: Wash, scale: F32) -> Rgba {
  strengths_of(
    rgba(F32(wash.jam), F32(wash.soot), F32(wash.blue_paint), F32(wash.yellow_paint)) * scale
  )
}

fn strength(amount: F32) -> F32 { sqrt(amount / (amount + 5000)) }

// A little dirt tints a surface, and a lot hides it. The commonest kinds have more than their share
// of say in the hue, or else every mixture would be brown. `favor` scales each one's say.
pub fn over(surface: Rgb, dirt: Rgba, favor: Rgba = rgba(1, 1, 1, 1)) -> Rgb {
  squares = dirt * dirt
  say = squares * squares * favor
  absorbed =
    (jam * say.r + soot * say.g + blue_paint * say.b + yellow_paint * say.a) / max(sum(say), 1e-12)
  surface.mix(white, smoothstep(0.1, 0.8, thickness(dirt))) * (absorbed * -thickness(dirt)).map(exp)
}

// The color of a strand, or of a bucket's water. Both go by how much dirt there is for the water,
// so a rinse leaves them alike. Their own colors would tint them differently, and so give way to
// the same gray as soon as any dirt shows.
pub fn soaked(clean: Rgb, wash: Wash, dry_at: Size = 0) -> Rgb {
  wetness = smoothstep(0, nearly_dry, F32(wash.water - dry_at))
  dirt = strengths(wash, depth_seen / F32(max(wash.water, 1)) * wetness)
  over(clean.mix(dishwater, smoothstep(0, 0.05, thickness(dirt))), dirt)
}

// The faintest traces are left out, so that a tile that counts as clean looks it.
pub fn thickness(dirt: Rgba) -> F32 { (sqrt(sum(dirt * dirt)) * 1.1 - 0.1).clamp(0, 1.1) }

// What a kind of dirt looks like in the jar.
pub fn color_of(kind: Dirt) -> Rgb {
  over(white, strengths(Wash.by_kind(0, other => if other == kind { 50_000 } else { 0 }), 1))
}

fn sum(kinds: Rgba) -> F32 { kinds.r + kinds.g + kinds.b + kinds.a }
