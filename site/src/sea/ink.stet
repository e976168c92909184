// A squid that's caught leaves a puff of glowing ink, which misleads every eye below it.
import shading { Vec2, sqrt, vec2 }
import ../rules/glare { Belly }
import ../rules/light
import ./extent { cell_of, tick_seconds }

const lifetime: F32 = 3.2

// `age` runs from 0 to 1.
pub data Puff { at: Vec2, age: F32 = 0 }

pub fn Puff.radius(self) -> F32 { 0.8 + sqrt(@age) * 3.2 }

pub fn spread(edit puffs: List<Puff>) {
  claim puffs.size <= old puffs.size
  claim every puff in puffs {
    any was in old puffs { identical(puff.at, was.at) }
  }

  for edit puff in puffs { puff.age += tick_seconds / lifetime }
  puffs.retain(puff => puff.age < 1)
}

pub fn Puff.glow(self) -> List<Belly> {
  claim every belly in result {
    belly.contrast >= 0 and belly.cell / glare.columns == extent.row_at(@at.y)
  }

  contrast = ((1 - @age) * light.strongest_glare).to_int_clamped(0, light.strongest_glare)
  List.filled_by(9, k => Belly {
    cell: cell_of(@at + vec2(F32(k - 4) / 5 * @radius(), 0)),
    contrast,
  })
}
