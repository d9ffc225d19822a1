// What a program sees of memory, and a flat version: one array, with no machine behind it.
import ../pages { Address, Page, PageCount, words_per_page }

// A load gave something other than what was last stored, which is a bug in the simulator.
pub data WrongWord { address: Address, found: u32, expected: u32 }

// A word is 0 until it's stored to.
pub trait Memory {
  load(edit self, address: Address) -> u32 fails WrongWord
  store(edit self, address: Address, value: u32)

  // Gives a page back to the system. Its words are 0 again.
  discard(edit self, page: Page)
}

// This says what the machine's loads have to return.
pub type FlatMemory { pub readonly words: List<u32> }

pub fn FlatMemory.new(pages: PageCount) -> FlatMemory {
  FlatMemory { words: List.filled(pages * words_per_page, 0) }
}

pub FlatMemory is Memory {
  fn load(edit self, address: Address) -> u32 { @words[address] }
  fn store(edit self, address: Address, value: u32) { @words[address] = value }

  fn discard(edit self, page: Page) {
    @words[page * words_per_page..(page + 1) * words_per_page].fill(0)
  }
}
