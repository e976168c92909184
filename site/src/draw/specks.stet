// The plankton near the surface, and the marine snow that sinks through the dark.
import gpu
import graphics { Fragment, Grid, RenderPass }
import shading { Quad, Rgb, Vec2, abs, cos, mix, modulo, random, rgb, sin, smoothstep, vec2 }
import ../rules/energy { Ledger, full_patch }
import ../sea/extent
import ../sea/plankton
import ../sea/sky
import ./scene { Scene, grid_of, surface_light }

const plankton_count = 16_000
const snow_count = 2200
const plankton_depth: F32 = F32(plankton.rows) * plankton.patch_size

data Speck { at: Vec2, radius: F32, color: Rgb }

pub fn draw(edit pass: RenderPass, scene: Scene, surface: Grid<F32>, ledger: Ledger) {
  food = food_in(ledger)
  specks = gpu.Buffer.filled_by(plankton_count + snow_count, k => {
    if k < plankton_count {
      plankter(k, scene, surface, food)
    } else {
      snowflake(k, scene, surface)
    }
  })

  pass.draw_quads(
    specks,
    :add,
    speck => Quad.square(speck.at, speck.radius),
    (pixel, speck) => speck.color.with_alpha(smoothstep(0.5, 0.1, (pixel.uv - 0.5).length())),
  )
}

fn food_in(ledger: Ledger) -> Grid<F32> {
  grid_of(ledger.patches.map(patch => F32(patch) / full_patch), plankton.columns)
}

// Each speck only shows while its patch is full enough, so a school eats a hole in a bloom.
fn plankter(k: Int, scene: Scene, surface: Grid<F32>, food: Grid<F32>) -> Speck {
  (phase, rank) = (random(4 *% k) * 60 + scene.time * 0.5, random(4 *% k +% 1))
  home = vec2(random(4 *% k +% 2), random(4 *% k +% 3).pow(1.25) * 0.97 + 0.03)
  at = home * vec2(extent.width, plankton_depth) + vec2(sin(phase) * 0.8, cos(phase * 1.3) * 0.3)
  shown = smoothstep(rank, rank + 0.1, food.sample(home, mix) * 1.1)
  light = 0.12 + surface_light(surface, at.x) * sky.fading(at.y) * 0.4
  twinkle = 0.25 + sin(phase * 2).powi(6)
  Speck {
    at,
    radius: max(0.06 + rank * 0.05, scene.pixel * 1.2) * shown,
    color: rgb(0.42, 1, 0.36)
      * (light * twinkle * smoothstep(1, 0.5, home.y) * smoothstep(0.5, 0.43, abs(home.x - 0.5))),
  }
}

// Larger flakes are nearer, so they're blurred and sink faster.
fn snowflake(k: Int, scene: Scene, surface: Grid<F32>) -> Speck {
  nearness = random(4 *% k).powi(7)
  y = 2 + modulo(random(4 *% k +% 1) * 120 + scene.time * (0.2 + nearness * 0.8), 120)
  x = (random(4 *% k +% 2) * 1.4 - 0.2) * extent.width + sin(y * 0.3 + F32(k)) * 0.8
  light = 0.05 + surface_light(surface, x) * sky.fading(y) * 0.5
  Speck {
    at: vec2(x, y),
    radius: 0.14 + nearness * 0.3,
    color: rgb(0.35, 0.6, 1) * (light * (1 - nearness * 0.6)),
  }
}
