// What a program sees of memory, and a plain version with no machine behind it.
import ./pages { Address, Page, PageCount, words_per_page }

// A word is 0 until it's stored to.
pub trait Memory {
  load(edit self, address: Address) -> u32
  store(edit self, address: Address, value: u32)

  // Gives a page back to the system. Its words are 0 again.
  discard(edit self, page: Page)
}

// This says what the machine's loads have to return.
pub type PlainMemory { words: List<u32> }

pub fn PlainMemory.new(pages: PageCount) -> PlainMemory {
  PlainMemory { words: List.filled(pages * words_per_page, 0) }
}

pub PlainMemory is Memory {
  fn load(edit self, address: Address) -> u32 { @words[address] }
  fn store(edit self, address: Address, value: u32) { @words[address] = value }

  fn discard(edit self, page: Page) {
    @words[page * words_per_page..(page + 1) * words_per_page].fill(0)
  }
}

// Passes each call on, and keeps a checksum of all that the loads return.
pub type Checksummed<M> { pub readonly memory: M, pub readonly checksum: u64 }

pub fn Checksummed.new(take memory: M) -> Checksummed<M> { Checksummed { memory, checksum: 0 } }

pub Checksummed<M: Memory> is Memory {
  fn load(edit self, address: Address) -> u32 {
    value = @memory.load(address)

    // The factor is odd, so each step is reversible, and a single wrong load always shows.
    @checksum = (@checksum.rotate_left(5) ^ u64(value)) *% 0x9e37_79b9_7f4a_7c15
    value
  }

  fn store(edit self, address: Address, value: u32) { @memory.store(address, value) }
  fn discard(edit self, page: Page) { @memory.discard(page) }
}
