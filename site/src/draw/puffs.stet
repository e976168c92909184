// The puff of ink that a catch leaves.
import gpu
import graphics { RenderPass }
import shading { Quad, Rgba, Vec2, exp, smoothstep, vec2 }
import ../sea/ink { Puff }
import ./palette { too_bright }
import ./scene { billows }

pub fn draw(edit pass: RenderPass, puffs: [Puff]) {
  pass.draw_quads(
    gpu.Buffer.of(puffs),
    :add,
    puff => Quad.square(puff.at, puff.radius() * 1.6),
    (pixel, puff) => ink_color(pixel.uv * 2 - 1, puff),
  )
}

// It starts as a white flash, and thins into golden wisps.
fn ink_color(offset: Vec2, puff: Puff) -> Rgba {
  wisps = billows(offset * 3 + puff.at + vec2(0, puff.age * 1.5))
  cloud = smoothstep(0.95, 0, offset.length() + (1 - wisps) * (0.2 + puff.age * 0.6))
  (too_bright * 2.6 + exp(-puff.age * 9) * 4).with_alpha(cloud * cloud * (1 - puff.age))
}
