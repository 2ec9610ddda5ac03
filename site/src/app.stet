// The page. On each frame it lets time pass in the world, and draws it.
import browser
import gpu
import graphics
import shading { vec2 }
import ./picture/camera { Camera }
import ./picture/scene { Scene }
import ./picture/setting { Setting }
import ./rules/seasons
import ./session

var screen: HTMLCanvasElement? = none
var has_gpu: Bool? = none

// A browser may take its GPU away, as after a long sleep, and then have none for a while.
task find_gpu {
  loop {
    @has_gpu = await gpu.start()
    if @has_gpu == true {
      await gpu.lost()
      @has_gpu = none
    }

    await sleep(2s)
  }
}

task play {
  run while @has_gpu == true and @screen is some(canvas)

  var scene = Scene(), clock = 0.0
  var last_frame = await Window.next_frame()
  loop {
    now = await Window.next_frame()

    // A hidden tab gets no frames, so the gap is limited.
    seconds = min(now - last_frame, 250.0) / 1000.0
    last_frame = now
    clock += seconds
    session.pass_time(seconds)
    graphics.resize_to_display(canvas)
    scene.draw(canvas, session.world, setting_for(canvas, F32(clock)))
  }
}

fn setting_for(canvas: HTMLCanvasElement, clock: F32) -> Setting {
  (width, height) = Window.size()
  var camera = Camera()
  camera.window = vec2(F32(width), F32(height))
  (shown, now) = (camera.shown(), session.exact_time())
  pixel = shown.size.x / F32(max(canvas.width, 1))
  Setting { shown, pixel, season: seasons.passed(now), now, clock }
}

view Page() {
  <main class="dark">
    <canvas
      role="img"
      aria-label="An apple orchard from above, where bees carry pollen from blossom to blossom."
      on.mount={@screen = element}
    ></canvas>
    if @has_gpu == false {
      <p class="panel apology">"This page needs a browser that has WebGPU."</p>
    }
  </main>
}
