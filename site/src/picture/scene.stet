// Draws the world, from the ground up.
import browser
import gpu
import graphics { Frame, RenderPass, Texture }
import shading { Camera2d, Vec2, black, transparent, vec2 }
import ../rules/world { World }
import ./apples
import ./bees
import ./blossoms
import ./crown { Crown }
import ./grains
import ./grove { Grove }
import ./hives
import ./leaves { Leaf }
import ./meadow
import ./overlay { Overlay }
import ./setting { Setting, long_ago }

// The hedge was full grown before anyone came to look.
const hedge_crown = Crown { trunk: Vec2.zero(), sprouted: long_ago }

// This holds only what can be made again from the world, if the GPU is lost.
pub type Scene { grove: Grove, hedge: gpu.Buffer<Leaf> }

pub fn Scene.new(world: World) -> Scene {
  Scene { grove: Grove(world.orchard.canopy), hedge: gpu.Buffer.of(leaves.of_hedge()) }
}

pub fn Scene.draw(
  edit self,
  canvas: HTMLCanvasElement,
  world: World,
  markings: Overlay,
  setting: Setting,
) {
  @grove.keep_up_with(world.orchard.canopy, setting.clock)

  var frame = Frame.new(canvas)
  shadows = frame.render_to_texture(
    frame.width / 2 + 1,
    frame.height / 2 + 1,
    transparent,
    (edit pass) => @draw_shadows(edit pass, setting),
  )

  frame.render_to_screen(black, (edit pass) => {
    pass.camera = setting.shown
    pass.fill(
      pixel => meadow.color_at(pixel.position_2d(), shadow_at(shadows, pixel.uv, setting), setting)
    )
    leaves.draw(edit pass, @hedge, :hedge, hedge_crown, setting)
    hives.draw(edit pass, world.apiary.open_hives(), setting)
    @grove.draw_leaves(edit pass, :inner, setting)
    @grove.draw_limbs(edit pass, setting)
    apples.draw(edit pass, world.orchard, @grove.figures, setting)
    blossoms.draw(edit pass, world.orchard, @grove.figures, setting)
    @grove.draw_leaves(edit pass, :outer, setting)
    grains.draw_on_blossoms(edit pass, world, setting)
    bees.draw(edit pass, world, setting)
    grains.draw_on_bees(edit pass, world, setting)
    pass.fill_with_alpha(:multiply, pixel => setting.daylight(pixel.position_2d()).opaque())
    markings.draw(edit pass, setting)
  })
}

// A shadow is the thing itself, moved away from the sun by its height. Only its alpha is used.
fn Scene.draw_shadows(self, edit pass: RenderPass, setting: Setting) {
  (shown, offset) = (setting.shown, setting.shadow_offset())
  pass.camera = Camera2d { ..shown, top_left: shown.top_left - offset / 2 }
  leaves.draw(edit pass, @hedge, :hedge, hedge_crown, setting)

  pass.camera = Camera2d { ..shown, top_left: shown.top_left - offset }
  @grove.draw_leaves(edit pass, :inner, setting)
  @grove.draw_limbs(edit pass, setting)
  @grove.draw_leaves(edit pass, :outer, setting)
}

fn shadow_at(shadows: Texture, uv: Vec2, setting: Setting) -> F32 {
  var sum: F32 = 0
  for blur in [vec2(2, 1), vec2(-1, 2), vec2(-2, -1), vec2(1, -2)] {
    sum += shadows.sample(uv + blur / setting.shown.size).a
  }

  sum / 4
}
