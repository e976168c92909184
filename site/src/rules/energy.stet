// The sea's fixed supply of energy, in whole units. It goes from the water to the plankton, from
// there to a squid's gut and then its reserve, and back to the water through its lamp. Other
// modules can only move it through these methods, and can only light a lamp by paying for it.
import ./lamp
import ./light { Light }

pub const squid_count = 3200
pub const patch_count = 500
pub const supply = 60_000_000

pub const full_gut = 9000
pub const full_reserve = 12_000
pub const full_patch = 40_000

pub type SquidId = Int where 0 <= it < squid_count
pub type PatchId = Int where 0 <= it < patch_count

pub type Gut = Int where 0 <= it <= full_gut
pub type Reserve = Int where 0 <= it <= full_reserve
type Plankton = Int where 0 <= it <= full_patch

// Only the reserve can pay for the lamp, so food is no help until it has been digested.
pub data Account { lamp: Light = 0, gut: Gut = 0, reserve: Reserve = 0 }

fn stored(account: Account) -> Int { account.gut + account.reserve }

// No energy is ever created or lost.
pub type Ledger {
  pub readonly squid: List<Account>,
  pub readonly patches: List<Plankton>,
  pub readonly dissolved: Size,
} where squid.size == squid_count and patches.size == patch_count
  claim @dissolved + @patches.sum() + @squid.sum(stored) == supply

pub fn Ledger.new() -> Ledger {
  Ledger {
    squid: List.filled(squid_count, Account {}),
    patches: List.filled(patch_count, 0),
    dissolved: supply,
  }
}

spec fn same_but_for(id: SquidId, before: [Account], after: [Account]) -> Bool {
  every other in 0..squid_count { other == id or after[other] == before[other] }
}

spec fn same_lamps(before: [Account], after: [Account]) -> Bool {
  every id in 0..squid_count { after[id].lamp == before[id].lamp }
}

// Sets a squid's lamp for one tick from the light that it sees, and charges it.
pub fn Ledger.shine(edit self, id: SquidId, seen: Light) {
  spec before = old @squid[id]

  claim @squid[id].lamp == lamp.adjust(before.lamp, seen, before.reserve)
  claim @squid[id].reserve == before.reserve - lamp.cost(@squid[id].lamp)
  claim @dissolved == old @dissolved + lamp.cost(@squid[id].lamp)
  claim @squid[id].gut == before.gut and same_but_for(id, old @squid, @squid)

  // No light is free.
  claim if @squid[id].lamp > 0 { stored(@squid[id]) < stored(before) }

  edit account = @squid[id]
  account.lamp = lamp.adjust(account.lamp, seen, account.reserve)
  price = lamp.cost(account.lamp)
  account.reserve -= price
  @dissolved += price
}

// Grows a patch of plankton by as much of `wanted` as the water has and the patch can hold.
pub fn Ledger.bloom(edit self, patch: PatchId, wanted: Size) {
  claim @patches[patch] == min(old @patches[patch] + min(wanted, old @dissolved), full_patch)
  claim @dissolved + @patches[patch] == old (@dissolved + @patches[patch])
  claim @squid == old @squid

  amount = min(min(wanted, @dissolved), full_patch - @patches[patch])
  @patches[patch] += amount
  @dissolved -= amount
}

// Feeds a squid as much of `wanted` as the patch has and its gut can hold.
pub fn Ledger.graze(edit self, id: SquidId, patch: PatchId, wanted: Size) {
  claim @squid[id].gut == min(old @squid[id].gut + min(wanted, old @patches[patch]), full_gut)
  claim @squid[id].gut + @patches[patch] == old (@squid[id].gut + @patches[patch])
  claim @squid[id].reserve == old @squid[id].reserve
  claim same_but_for(id, old @squid, @squid) and same_lamps(old @squid, @squid)

  amount = min(min(wanted, @patches[patch]), full_gut - @squid[id].gut)
  @patches[patch] -= amount
  @squid[id].gut += amount
}

// Moves as much of `wanted` as it can from a squid's gut to its reserve.
pub fn Ledger.digest(edit self, id: SquidId, wanted: Size) {
  spec before = old @squid[id]

  claim @squid[id].reserve == min(before.reserve + min(wanted, before.gut), full_reserve)
  claim stored(@squid[id]) == stored(before)
  claim same_but_for(id, old @squid, @squid) and same_lamps(old @squid, @squid)

  edit account = @squid[id]
  amount = min(min(wanted, account.gut), full_reserve - account.reserve)
  account.gut -= amount
  account.reserve += amount
}

// Returns all that a squid had to the water, and gives its place to an unlit hatchling, whose yolk
// comes out of the water too.
pub fn Ledger.hatch(edit self, id: SquidId, yolk: Reserve) {
  claim @squid[id].lamp == 0 and @squid[id].gut == 0
  claim @squid[id].reserve == min(yolk, old @dissolved + stored(old @squid[id]))
  claim same_but_for(id, old @squid, @squid) and @patches == old @patches

  available = @dissolved + stored(@squid[id])
  reserve = min(yolk, available)
  @squid[id] = Account { reserve }
  @dissolved = available - reserve
}
