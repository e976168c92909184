// What the shaders know about one frame.
import gpu
import graphics { Grid }
import shading { Camera2d, Vec2, mix, noise, smoothstep, vec2 }
import ../sea/sky
import ../sea/world { World }

// `pixel` is the size of a pixel in the sea's units. `lag` is how many seconds the frame is behind
// the latest tick, so that moving things can be drawn on their way there.
pub data Scene { time: F32, lag: F32, pixel: F32, moonshine: F32, flash: F32 = 0 }

pub fn Scene.new(world: World, camera: Camera2d, height: Int, lag: F32) -> Scene {
  Scene {
    time: world.time() - lag,
    lag,
    pixel: camera.size.y / F32(height),
    moonshine: world.sky.moonshine(),
    flash: world.sky.flash,
  }
}

// How much of a pixel is inside a shape, given its distance from the outline, which is negative
// inside.
pub fn Scene.coverage(self, distance: F32) -> F32 {
  smoothstep(@pixel * 0.7, @pixel * -0.7, distance)
}

// A copy on the GPU of numbers that come in rows.
pub fn grid_of(cells: [F32], columns: graphics.Extent) -> Grid<F32> {
  proved require cells.size % columns == 0 and graphics.Extent.of(cells.size / columns) is not none

  var grid = Grid.filled(columns, cells.size / columns, F32(0))
  grid.cells = gpu.Buffer.of(cells)
  grid
}

// The light on the surface at this x, where a full moon gives 1.
pub fn surface_light(surface: Grid<F32>, x: F32) -> F32 {
  surface.sample(vec2((x + 0.5) / F32(surface.width), 0.5), mix) / sky.full_moonlight
}

// Noise at three scales. Each is turned as well as shrunk, which hides the noise's grid.
pub fn billows(at: Vec2) -> F32 {
  noise(at) * 0.56
    + noise(at.rotate(vec2(1.7, 1.3))) * 0.29
    + noise(at.rotate(vec2(1.9, -4.3))) * 0.15
}
