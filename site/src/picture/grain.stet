// The fine lines that the strands comb into whatever is on the floor. They're finer than the cells,
// and only change how a cell's dirt is shown, so there's nothing to see where there's no dirt.
import gpu
import graphics { Sampler, Texture }
import shading {
  Camera2d, Quad, Rgb, Rgba, Vec2, direction, exp, noise, random, rgb, rgba, saturate, smoothstep,
  transparent, vec2,
}
import ../rules/tiles
import ../world/mop { Mop }

const pixels_per_cell = 5
const combing_joints = [5, 8]

// It's more than a hurried frame has, so only a skip leaves any for later frames.
const most_ticks_combed = 60

// A joint of a strand leaves a ridge of dirt if its `tone` is near 1, and a furrow if it's near 0.
// Its `bias` points toward the kinds of dirt that show most in it, so a mixture is streaked with
// the colors that went into it.
data Stroke { from: Vec2, to: Vec2, tone: F32, bias: Vec2, radius: F32 }

// `trails` has one for each tick that's still to be combed in, with both ends of each stroke.
// They're bare numbers, since a skip leaves up to a million strokes here.
pub type Grain { pub readonly texture: Texture, trails: Deque<List<F32>> = Deque() }

pub fn Grain.new() -> Grain {
  texture = graphics.create_texture_by_drawing(
    tiles.width * pixels_per_cell,
    tiles.height * pixels_per_cell,
    transparent,
    (edit pass) => pass.fill(pixel => old_wear(pixel.uv * tiles.size)),
    format: :rgba8,
    sampler: Sampler { repeats: false, srgb: false, mipmaps: false },
  )
  Grain { texture }
}

// The floor begins with faint whorls, worn into the glaze by years of mopping.
fn old_wear(point: Vec2) -> Rgb {
  contour = (noise(point / 45) + noise(point.rotate(direction(1)) / 70)) * 42
  rgb(
    0.25 + noise(vec2(contour * 1.3, 0)) * 0.5,
    noise(vec2(contour / 2, 9)),
    noise(vec2(contour / 2, 19)),
  )
}

// Notes where the strands went in the last tick.
pub fn Grain.record(edit self, mop: Mop) {
  if mop.dunk > 0 { return }
  var trail = List.filled(mop.strands.size * combing_joints.size * 4, F32(0)), at = 0
  for strand in mop.strands {
    for joint in combing_joints {
      (trail[at], trail[at + 1]) = (strand.before[joint].x, strand.before[joint].y)
      (trail[at + 2], trail[at + 3]) = (strand.joints[joint].x, strand.joints[joint].y)
      at += 4
    }
  }

  @trails.push_back(trail)
}

// Takes the oldest strokes that have been noted, as many as one frame has time for.
fn next_strokes(edit trails: Deque<List<F32>>, mop: Mop) -> List<Stroke> {
  var strokes = List<Stroke>()
  for _ in 0..most_ticks_combed {
    trail = trails.pop_front() else break
    var at = 0
    for strand in mop.strands {
      for joint in combing_joints {
        seed = strand.id * 10 + joint
        strokes.push(Stroke {
          from: vec2(trail[at], trail[at + 1]),
          to: vec2(trail[at + 2], trail[at + 3]),
          tone: smoothstep(1, 0, strand.looseness(joint)),
          bias: direction(F32(strand.id) * 0.34 + random(seed + 2) * 1.5),
          radius: 0.3 + random(seed + 1) * 0.45,
        })

        at += 4
      }
    }
  }

  strokes
}

// Adds the next strokes to the texture.
pub fn Grain.comb(edit self, mop: Mop) {
  if @trails.is_empty() { return }
  strokes = gpu.Buffer.of(next_strokes(edit @trails, mop))
  @texture.redraw(none, (edit pass) => {
    pass.camera = Camera2d { top_left: Vec2.zero(), size: tiles.size }
    pass.draw_quads(
      strokes,
      :alpha,
      stroke => Quad.stroke(stroke.from, stroke.to, stroke.radius),
      (pixel, stroke) => stroke.mark_at(pixel.position_2d()),
    )
  })
}

fn Stroke.mark_at(self, point: Vec2) -> Rgba {
  line = @to - @from
  nearest = @from + line * saturate((point - @from).dot(line) / max(line.length_squared(), 0.0001))
  bias = @bias * 0.5 + 0.5
  rgba(@tone, bias.x, bias.y, smoothstep(@radius, @radius - 0.25, (point - nearest).length()))
}

// The tone of the last stroke over a point, and how much it favors each kind of dirt.
pub fn stroke_at(texture: Texture, point: Vec2) -> (F32, Rgba) {
  mark = texture.sample(point / tiles.size)
  bias = (mark.gb() - 0.5) * 3.6
  (mark.r, rgba(exp(bias.x), exp(-bias.y) * 0.5, exp(-bias.x), exp(bias.y)))
}
