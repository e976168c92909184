// What the page draws on: the GPU, the two canvases, and the part of the window that's left clear.
import browser
import gpu
import shading { vec2 }
import ../draw/camera { Span, whole_window }

pub var has_gpu: Bool? = none
pub var sea: HTMLCanvasElement? = none
pub var inset: HTMLCanvasElement? = none

// An empty element that style.css keeps clear of the panels.
var clearing: HTMLDivElement? = none

pub fn mount_sea(canvas: HTMLCanvasElement) { @sea = canvas }
pub fn mount_inset(canvas: HTMLCanvasElement) { @inset = canvas }
pub fn mount_clearing(element: HTMLDivElement) { @clearing = element }

// A browser may take its GPU away, as after a long sleep, and then have none for a while.
task find_gpu {
  loop {
    @has_gpu = await gpu.start()
    if @has_gpu == true {
      await gpu.lost()
      @has_gpu = none
    }

    await sleep(2s)
  }
}

pub fn measure_clearing() -> Span {
  element = @clearing else return whole_window
  canvas = @sea else return whole_window
  window = vec2(F32(max(canvas.offset_width, 1)), F32(max(canvas.offset_height, 1)))
  corner = vec2(F32(element.offset_left), F32(element.offset_top))
  size = vec2(F32(element.offset_width), F32(element.offset_height))
  Span { low: corner / window, high: (corner + size) / window }
}
