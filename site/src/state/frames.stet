// The page's clock. In each frame it brings the world up to date, steers the view and draws.
import browser
import graphics
import ../draw/camera { Lens }
import ../draw/inset
import ../draw/picture
import ../sea/extent { tick_seconds }
import ../sea/tracing
import ./following
import ./play
import ./readings
import ./screens

// A hidden tab gets no frames, and a slow device gets few, so no frame makes up more than this.
const longest_frame_seconds: F32 = 0.1

// The part of the sea that was last drawn.
pub var shown = Lens().camera(1.6)

task animate {
  run while screens.has_gpu == true

  // The world is kept up to one tick ahead of the clock, by `lag` seconds.
  var last_frame = await Window.next_frame(), lag: F32 = 0
  loop {
    now = await Window.next_frame()
    seconds = min(F32(now - last_frame) / 1000, longest_frame_seconds)
    last_frame = now
    if not play.is_paused { lag -= seconds }
    while lag < 0 {
      tick()
      lag += tick_seconds
    }

    following.steer_view(lag, seconds)
    draw(lag)
  }
}

fn tick() {
  play.step()
  if play.world.just_eaten.is_empty() { return }

  catches = tracing.of_catches(play.world)
  readings.count_catches(catches)
  following.stop_if_eaten(catches)
}

fn draw(lag: F32) {
  if screens.sea is some(canvas) {
    graphics.resize_to_display(canvas)
    @shown = following.lens.camera(F32(canvas.width) / F32(max(canvas.height, 1)))
    picture.draw(
      canvas, play.world, @shown, following.followed, readings.all_roots, following.chosen_roots,
      lag,
    )
  }

  if screens.inset is some(canvas) {
    graphics.resize_to_display(canvas)
    inset.draw(canvas, play.world, lag)
  }
}
