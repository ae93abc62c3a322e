// Draws one frame of the kitchen.
import browser
import graphics { Frame }
import shading { black, vec2 }
import ../world/kitchen { Kitchen }
import ./camera
import ./floor { Floor }
import ./light { Light }

pub fn draw(canvas: HTMLCanvasElement, kitchen: Kitchen) {
  frame = Frame.new(canvas)
  view = camera.fitting(vec2(F32(frame.width), F32(frame.height)))
  (light, floor) = (Light(), Floor(kitchen.mess))
  frame.render_to_screen(black, (edit pass) => {
    pass.camera = view
    pass.fill(pixel => floor.color_at(pixel.position_2d(), light, 0))
  })
}
