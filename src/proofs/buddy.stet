// How a block's buddy, and the block that they merge into, are found by bits.
part of buddy

proof fn buddies_make_a_block(start: Frame, order: Order) {
  require start % (1 << order) == 0

  spec size = 1 << order
  claim if start % (2 * size) == 0 {
    start ^ size == start + size and start & ~size == start
  } else {
    start ^ size == start - size
      and start & ~size == start - size
      and (start - size) % (2 * size) == 0
  }
}
