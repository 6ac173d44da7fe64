// The canvas, and the loop that paints it.
import browser
import ./picture/layout { Layout }
import ./picture/scene { Scene, Scenery }
import ./rules/campaign { levels }

const plume = levels[0].puzzle().plume

var window_size = Window.size()

pub live layout = Layout(@window_size.0, @window_size.1, plume.layer_count())

task follow_window {
  loop {
    await Window.wait_for(["resize"])
    @window_size = Window.size()
  }
}

fn sharpness() -> F64 { window.device_pixel_ratio.clamp(1.0, 2.0) }

fn keep_painted(canvas: HTMLCanvasElement) {
  pen = canvas.get_context("2d") else return
  loop {
    (fitted, scale) = (@layout, sharpness())
    canvas.width = (fitted.width * scale).round()
    canvas.height = (fitted.height * scale).round()
    pen.scale(scale, scale)
    scenery = Scenery(fitted, scale)
    while @layout == fitted and sharpness() == scale {
      Scene { layout: fitted, plume: copy plume, seconds: window.performance.now() / 1000.0 }.draw(
        pen, scenery,
      )
      _ = await Window.next_frame()
    }
  }
}

pub view Sky() {
  <canvas
    role="img"
    aria-label="The plume"
    style.width="{@layout.width}px"
    style.height="{@layout.height}px"
    on.mount={await keep_painted(element)}
  ></canvas>
}
