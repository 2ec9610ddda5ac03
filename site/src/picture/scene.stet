// Draws the world, from the ground up.
import browser
import graphics { Frame }
import shading
import ../rules/world { World }
import ./meadow
import ./setting { Setting }

pub type Scene {}

pub fn Scene.new() -> Scene { Scene {} }

pub fn Scene.draw(edit self, canvas: HTMLCanvasElement, world: World, setting: Setting) {
  Frame.new(canvas).render_to_screen(shading.black, (edit pass) => {
    pass.camera = setting.shown
    pass.fill(pixel => meadow.color_at(pixel.position_2d(), 0, setting))
    pass.fill_with_alpha(:multiply, pixel => setting.daylight(pixel.position_2d()).opaque())
  })
}
