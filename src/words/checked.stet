// Memory whose every load is compared with the last value that was stored at its address.
import ../pages { Address, Page, PageCount }
import ./memory { Memory, FlatMemory, WrongWord }

pub type Checked<M> { pub readonly memory: M, flat: FlatMemory }

// The memory has to be all zeros so far.
pub fn Checked.new<M>(take memory: M, pages: PageCount) -> Checked<M> {
  Checked { memory, flat: FlatMemory.new(pages) }
}

pub Checked<M: Memory> is Memory {
  fn load(edit self, address: Address) -> u32 {
    claim if succeeds { result == @flat.words[address] }
    claim @flat == old @flat

    found = @memory.load(address)
    expected = @flat.words[address]
    if found != expected { fail WrongWord { address, found, expected } }
    found
  }

  fn store(edit self, address: Address, value: u32) {
    @memory.store(address, value)
    @flat.store(address, value)
  }

  fn discard(edit self, page: Page) {
    @memory.discard(page)
    @flat.discard(page)
  }
}
