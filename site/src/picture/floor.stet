// The floor, with the water and dirt that are on it.
import gpu
import graphics { Frame, Output, Texture }
import math { pi }
import shading {
  Rgb, Rgba, Vec2, direction, mix, noise, rgb, rgba, saturate, smoothstep, transparent, vec2, white,
}
import ../rules/mess { Mess }
import ../rules/tiles
import ./flooring
import ./grain { Grain, stroke_at }
import ./light { Light }
import ./stains

const deep_puddle: F32 = 4000
const amounts_per_cell = 5

// The floor's cells, as textures. `water` is in its red channel, where 1 is a deep puddle.
pub type Floor { dirt: Texture, water: Texture, grain: Texture }

// The GPU turns the amounts into strengths, since the CPU would take most of a frame over it.
pub fn Floor.new(edit frame: Frame, mess: Mess, grain: Grain) -> Floor {
  amounts = gpu.Buffer.of(amounts_on(mess))
  layers = frame.render_to_textures(
    tiles.width,
    tiles.height,
    [:rgba16_float, :r16_float],
    (edit pass) => {
      pass.fill_with_output(:replace, pixel => {
        (all, at) =
          (amounts.items(), (pixel.row() * tiles.width + pixel.column()) * amounts_per_cell)
        Output {
          color: stains.strengths_of(rgba(all[at], all[at + 1], all[at + 2], all[at + 3])),
          second: rgba(min(all[at + 4] / deep_puddle, 1), 0, 0, 1),
        }
      })
    },
  )
  Floor { dirt: layers[0], water: layers[1], grain: grain.texture }
}

fn amounts_on(mess: Mess) -> List<F32> {
  var amounts = List.filled(tiles.cell_count * amounts_per_cell, F32(0))
  for k, cell in mess.floor {
    at = k * amounts_per_cell
    amounts[at] = F32(cell.jam)
    amounts[at + 1] = F32(cell.soot)
    amounts[at + 2] = F32(cell.blue_paint)
    amounts[at + 3] = F32(cell.yellow_paint)
    amounts[at + 4] = F32(cell.water)
  }

  amounts
}

pub fn Floor.color_at(self, point: Vec2, light: Light, shadow: F32) -> Rgb {
  lighting = light.at(point, shadow)
  if flooring.distance_from_tiles(point) > 0 { return flooring.boards_at(point) * lighting }

  (dirt, depth) = (@dirt_at(point), @depth_at(point))
  (tone, favor) = stroke_at(@grain, point)

  // A puddle closes over the lines that the mop left.
  ridge = mix(0.45 + tone * 1.1, 1, smoothstep(0.3, 0.5, depth))
  stained = stains.over(flooring.tiles_at(point), dirt * ridge, favor: favor)
  darkened = stained.mix(stained * rgb(0.82, 0.9, 0.96), smoothstep(0, 0.12, depth))
  lit = (darkened + @gleam_at(point)) * lighting

  // The enchantment rubs off, and at night the dirt shines in its own colors.
  shine = light.night * smoothstep(0.1, 0.6, stains.thickness(dirt) * ridge * ridge)
  lit.mix(stains.over(white, dirt * 1.7, favor: favor) * (1 - shadow * 0.6), shine * 0.9)
}

// Looking in a small ring hides the square edges of the cells.
fn Floor.dirt_at(self, point: Vec2) -> Rgba {
  var sum = transparent
  for k in 0..4 {
    sum += @dirt.sample((point + direction(F32(k) * pi / 2 + 0.5) * 0.5) / tiles.size)
  }

  sum / 4
}

fn Floor.depth_at(self, point: Vec2) -> F32 { @water.sample(point / tiles.size).r }

// Water shines where its edge faces the window, and a puddle has a sheen across its top.
fn Floor.gleam_at(self, point: Vec2) -> F32 {
  toward_window = vec2(-0.4, -0.8)
  (here, beyond) = (@depth_at(point + toward_window), @depth_at(point + toward_window * 2.2))
  is_puddle = smoothstep(0.3, 0.42, min(here, @depth_at(point - toward_window)))
  sheen = smoothstep(0.62, 0.75, noise(point * vec2(0.1, 0.22) + here * 3)) * 0.05
  (saturate((min(here, 0.45) - beyond) * 4) * 0.4 + sheen) * is_puddle
}
