// The page. On each frame it lets time pass in the world, and draws it.
import browser
import gpu
import graphics
import extra/gestures
import extra/zoomable/buttons { Buttons }
import widgets/dialog
import widgets/toasts
import widgets/tooltips
import ./book_pages { BookPages }
import ./calendar { Calendar }
import ./caption { Caption }
import ./family
import ./following
import ./keys
import ./markings
import ./picture/scene { Scene }
import ./picture/setting { Setting }
import ./pointer
import ./presses
import ./rules/seasons
import ./session
import ./strays
import ./tally { Tally }
import ./toolbar { Toolbar, UndoButton }
import ./viewpoint

var screen: HTMLCanvasElement? = none
var has_gpu: Bool? = none

// A browser may take its GPU away, as after a long sleep, and then have none for a while.
task find_gpu {
  loop {
    @has_gpu = await gpu.start()
    if @has_gpu == true {
      await gpu.lost()
      @has_gpu = none
    }

    await sleep(2s)
  }
}

task play {
  run while @has_gpu == true and @screen is some(canvas)

  var scene = Scene(session.world), clock = 0.0
  var last_frame = await Window.next_frame()
  loop {
    now = await Window.next_frame()

    // A hidden tab gets no frames, so the gap is limited.
    seconds = min(now - last_frame, 250.0) / 1000.0
    last_frame = now
    clock += seconds
    session.pass_time(seconds)
    viewpoint.fit_window()
    viewpoint.glide(following.focus(), seconds)
    graphics.resize_to_display(canvas)
    scene.draw(canvas, session.world, markings.all(), setting_for(canvas, F32(clock)))
  }
}

fn setting_for(canvas: HTMLCanvasElement, clock: F32) -> Setting {
  (shown, now) = (viewpoint.camera.shown(), session.exact_time())
  pixel = shown.size.x / F32(max(canvas.width, 1))
  page_pixel = viewpoint.camera.page_pixel()
  Setting { shown, pixel, page_pixel, season: seasons.passed(now), now, clock }
}

view Page() {
  <main
    class="dark"
    on.mount={strays.guard_buttons(element)}
    on.pointerdown={
      strays.note_press(event)
      presses.watch_for_pinch(event)
    }
    on.pointerup={
      strays.note_lift(event)
      presses.forget_finger(event)
    }
    on.pointercancel={presses.forget_finger(event)}
    on.keydown={keys.press(event)}
  >
    <canvas
      role="img"
      aria-label="An apple orchard from above, where bees carry pollen from blossom to blossom."
      on.mount={@screen = element}
      on.pointerdown={presses.press(event)}
      on.pointermove={presses.move(event)}
      on.pointerup={presses.lift(event)}
      on.pointercancel={presses.cancel(event)}
      on.pointerleave={pointer.leave()}
      on.contextmenu={event.prevent_default()}
      on.wheel.prevent={viewpoint.move(gestures.wheel(event, always_zooms: true))}
    ></canvas>
    <header><Calendar/><Tally/></header>
    <footer>
      <Caption/>
      <Toolbar/>
      <div class="corner">
        <UndoButton/>
        <Buttons
          can_zoom_in={viewpoint.camera.zoom < viewpoint.camera.closest_zoom()}
          can_zoom_out={viewpoint.camera.zoom > 1}
          on.zoom={viewpoint.zoom_by(value)}
        />
      </div>
    </footer>
    if @has_gpu == false {
      <p class="panel apology">"This page needs a browser that has WebGPU."</p>
    }
    <BookPages/>
    <dialog.ConfirmDialog/>
    <toasts.ToastList/>
    <tooltips.Tooltips key={calendar.tip_renewals}/>
  </main>
}
