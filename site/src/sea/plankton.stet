// Where the food grows. The upper sea is divided into square patches, whose energy the ledger
// keeps.
import shading { Vec2, exp, noise, smoothstep, vec2 }
import ../rules/energy { Ledger, PatchId }

pub const patch_size: F32 = 4
pub const columns = 50
pub const rows = energy.patch_count / columns

// The share of the water's energy that the richest patch takes up in a tick.
const uptake: F32 = 0.000_04

// The patch at a place, unless that's too deep for anything to grow.
pub fn patch_at(at: Vec2) -> PatchId? {
  column = (at.x / patch_size).to_int_clamped(0, columns - 1)
  PatchId.of((at.y / patch_size).to_int_clamped(0, rows) * columns + column)
}

// Plankton grow best near the surface, in blooms that wander slowly.
pub fn grow(edit ledger: Ledger, time: F32) {
  claim ledger.squid == old ledger.squid

  most = F32(ledger.dissolved) * uptake
  for patch in 0..energy.patch_count {
    middle = (vec2(F32(patch % columns), F32(patch / columns)) + 0.5) * patch_size
    bloom =
      smoothstep(0.25, 0.8, noise(middle * vec2(0.045, 0.09) + vec2(time * 0.012, time * 0.007)))
    ledger.bloom(
      patch,
      (most * exp(-middle.y / 16) * (0.15 + bloom)).to_int_clamped(0, energy.full_patch),
    )
  }
}

// A squid gathers more in a tick where the plankton are thick.
pub fn mouthful(ledger: Ledger, patch: PatchId) -> Size { ledger.patches[patch] / 300 }

expect patch_at(vec2(0, 0)) == 0
expect patch_at(vec2(9, 5)) == 52
expect patch_at(vec2(200, 39.9)) == 499
expect patch_at(vec2(0, 40)) is none
