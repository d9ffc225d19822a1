// Each chain's trace, which is a ring of its contacts after each of its latest moves. Few traces
// fill, so they grow by small blocks from one list.
import ./moves { trace_words }

const block_words = 32

data Block { contacts: [u8; block_words] = [0; block_words], next: u32 }

// `at` is the place of the next word, and `block` is the one that holds it.
data Ring { block: u32, at: u16 = 0, size: u16 = 0 }

pub type Traces { rings: List<Ring>, blocks: List<Block> }

pub fn Traces.new(chains: Size) -> Traces {
  Traces {
    rings: List.filled_by(chains, chain => Ring { block: u32(chain) }),
    blocks: List.filled_by(chains, chain => Block { next: u32(chain) }),
  }
}

// Returns the place in the trace that it wrote to.
pub inline fn Traces.add(edit self, chain: u16, contacts: u8) -> Int {
  edit ring = @rings[chain]
  at = ring.at
  @blocks[ring.block].contacts[at % block_words] = contacts
  ring.size = max(ring.size, at + 1)
  ring.at = (at + 1) % trace_words
  if ring.at % block_words == 0 {
    if ring.size < trace_words {
      @blocks.push(Block { next: @blocks[ring.block].next })
      @blocks[ring.block].next = u32(@blocks.size - 1)
    }

    ring.block = @blocks[ring.block].next
  }

  at
}

pub fn Traces.size_of(self, chain: u16) -> Int { @rings[chain].size }
pub fn Traces.total_size(self) -> Int { @rings.sum(ring => Int(ring.size)) }

pub fn Traces.total_contacts(self) -> Int {
  @blocks.sum(block => block.contacts.sum(contacts => Int(contacts)))
}
