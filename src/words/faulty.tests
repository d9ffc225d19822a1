// Memory with a bug in it, for the tests that bugs are noticed.
import ../pages { Address, Page }
import ./memory { Memory, FlatMemory }

pub type Fault = wrong_load(number: Int) | lost_stores | lost_discards

pub data Faulty { flat: FlatMemory, fault: Fault?, loads: Int = 0 }

pub Faulty is Memory {
  fn load(edit self, address: Address) -> u32 {
    is_wrong = @fault == Fault.wrong_load(@loads)
    @loads += 1
    word = @flat.load(address)
    if is_wrong { ~word } else { word }
  }

  fn store(edit self, address: Address, value: u32) {
    if @fault != Fault.lost_stores { @flat.store(address, value) }
  }

  fn discard(edit self, page: Page) {
    if @fault != Fault.lost_discards { @flat.discard(page) }
  }
}
