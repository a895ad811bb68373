// How a defrost stands: it has counted, or else this is the reason that it hasn't.

// A defrost is `spoiled` if something else happened before the fridge had recovered from it,
// `frosted` if it clears frost that an upset left, `after_gap` if missing minutes may hide such an
// upset, and `unsettled` if the fridge wasn't running at its steady power just before it. Each
// would be charged to the fridge by mistake. It's `uncompared` while there are no blocks to give
// that power, and `costless` if it took no more than that power would have.
pub type Standing =
  | recovering
  | spoiled
  | frosted
  | after_gap
  | uncompared
  | unsettled
  | costless
  | counted

// Its recovery is over and no upset rules it out, so only the steady power is left to decide. It
// can move among these four whenever that power changes.
pub fn Standing.depends_on_the_steady_power(self) -> Bool {
  self is :uncompared | :unsettled | :costless | :counted
}
