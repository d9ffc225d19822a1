// Another program on the same machine. It keeps refilling small buffers to random lengths, which
// takes memory from the workload and leaves the free frames scattered.
import random { Rng }
import ../address_space { AddressSpace }
import ../pages { Page, PageCount, words_per_page }
import ./memory { Memory }

// This is too small for a superpage.
const buffer_pages = 8

// Each buffer is a region of its own, and is listed by its first page.
pub type Neighbor { buffers: List<Page> }

pub fn Neighbor.new(edit space: AddressSpace, pages: PageCount) -> Neighbor {
  var buffers = List<Page>()
  for _ in 0..pages.ceil_div(buffer_pages) { buffers.push(space.add_region(buffer_pages)) }
  Neighbor { buffers }
}

// Fills every buffer and then gives about half of that back, as if it had been running for a while.
pub fn Neighbor.start<M: Memory>(self, edit memory: M, edit rng: Rng) {
  for first in @buffers { fill(edit memory, edit rng, first, buffer_pages) }
  for first in @buffers {
    for page in first + random_length(edit rng)..first + buffer_pages { memory.discard(page) }
  }
}

// Reads one buffer back, frees it, and fills it to a new length.
pub fn Neighbor.take_turn<M: Memory>(self, edit memory: M, edit rng: Rng) {
  first = rng.choice(@buffers) else return
  for page in first..first + buffer_pages {
    _ = memory.load(page * words_per_page)
    memory.discard(page)
  }

  fill(edit memory, edit rng, first, random_length(edit rng))
}

fn random_length(edit rng: Rng) -> Int { rng.below(buffer_pages + 1) }

fn fill<M: Memory>(edit memory: M, edit rng: Rng, first: Page, pages: Int) {
  for page in first..first + pages { memory.store(page * words_per_page, u32.wrap(rng.next())) }
}
