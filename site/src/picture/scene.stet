// Draws one frame of the kitchen.
import browser
import gpu
import graphics { Frame, RenderPass, Texture }
import shading { Camera2d, black, transparent, vec2, white }
import ../world/clock { tick_seconds, ticks_per_second }
import ../world/kitchen { Kitchen }
import ./backdrop
import ./camera
import ./figures
import ./floor { Floor }
import ./grain { Grain }
import ./light { Light, day_seconds }
import ./shapes { Shape }

pub fn draw(canvas: HTMLCanvasElement, kitchen: Kitchen, edit grain: Grain, shows_dirt: Bool) {
  grain.comb(kitchen.mop)
  var frame = Frame.new(canvas)
  view = camera.fitting(vec2(F32(frame.width), F32(frame.height)))
  pixel_size = view.size.y / F32(frame.height)
  light =
    Light(F32(kitchen.ticks % (day_seconds * ticks_per_second)) * tick_seconds, kitchen.mop.head.at)
  floor = Floor(edit frame, kitchen.mess, grain)
  sketch = figures.sketch_of(kitchen, light, shows_dirt)
  shadows = draw_shadows(edit frame, view, sketch.shadows)

  frame.render_to_screen(black, (edit pass) => {
    pass.camera = view
    pass.fill(pixel => {
      point = pixel.position_2d()
      if point.y < backdrop.wall_y { return backdrop.wall_at(point) * light.at(point, 0) }
      floor.color_at(point, light, shadows.sample(pixel.uv).r)
    })

    draw_shapes(edit pass, sketch.shapes, light, pixel_size)
    draw_glows(edit pass, sketch.glows, pixel_size)
  })
}

// Shadows are soft, so they can do with fewer pixels. Where two overlap, the darker wins.
fn draw_shadows(edit frame: Frame, view: Camera2d, shadows: [Shape]) -> Texture {
  frame.render_to_texture(
    (frame.width + 1) / 2,
    (frame.height + 1) / 2,
    transparent,
    format: :r8,
    (edit pass) => {
      pass.camera = view
      pass.draw_quads(
        gpu.Buffer.of(shadows),
        :max,
        shadow => shadow.quad(1),
        (pixel, shadow) => white.opaque() * shadow.coverage(pixel.position_2d(), 1),
      )
    },
  )
}

fn draw_shapes(edit pass: RenderPass, shapes: [Shape], light: Light, pixel_size: F32) {
  pass.draw_quads(
    gpu.Buffer.of(shapes),
    :alpha,
    shape => shape.quad(pixel_size),
    (pixel, shape) => {
      point = pixel.position_2d()
      lighting = if shape.is_lit { light.on_figure(point) } else { white }
      (shape.color_at(point, light.time) * lighting).with_alpha(shape.coverage(point, pixel_size))
    },
  )
}

fn draw_glows(edit pass: RenderPass, glows: [Shape], pixel_size: F32) {
  pass.draw_quads(
    gpu.Buffer.of(glows),
    :add,
    glow => glow.quad(pixel_size),
    (pixel, glow) => glow.color.with_alpha(glow.coverage(pixel.position_2d(), pixel_size).powi(2)),
  )
}
