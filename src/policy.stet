// The ways in which the manager can make superpages. They all share the clock, demotion, and the
// promotion of pages that already lie in order.
pub type Policy =
  | reserve  // keeps a block for an extent from its first fault, until it's full enough
  | eager    // maps a whole extent at its first fault
  | copy     // moves an extent's pages into a block once a fault has filled it

// How much of a reserved extent has to be resident for it to be promoted.
pub type Percent = Int where 1 <= it <= 100

// By default, it has to be full.
pub const default_promote_at: Percent = 100
