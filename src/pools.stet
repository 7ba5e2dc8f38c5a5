// The pools that a file declares, and which steps are in them.

pub const max_slots = 256

pub type SlotCount = Int where 1 <= it <= max_slots

// At most `slots` of a pool's steps run at once. Pools are numbered in the order of their lines.
pub data Pool { name: Text, slots: SlotCount }

// Stands for no pool, in less space than an optional.
const no_pool = u32.max_value()

// Each step's pool. It may stop at the last step that has one, and is empty if none does.
pub type Membership { pools: List<u32> = [] }

pub fn Membership.new() -> Membership { Membership {} }

pub inline fn Membership.pool_of(self, step: Int) -> u32? {
  pool = try @pools.get(step)
  if pool == no_pool { none } else { pool }
}

pub fn Membership.put(edit self, step: Int, pool: u32) {
  @pools.grow_to(step + 1, no_pool)
  @pools[step] = pool
}

// Returns the pools of these steps, in this order.
pub fn Membership.picked(self, steps: [u32]) -> Membership {
  claim every at, step in steps { result.pool_of(at) == @pool_of(step) }

  if @pools.is_empty() { return Membership {} }
  Membership { pools: steps.map(step => @pools.get(step) else no_pool) }
}
