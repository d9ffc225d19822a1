import ../workload { Plan }
import ./faulty { Fault, Faulty }
import ./workload as word_workload { Workload }

// Runs a workload that has a neighbor, and returns how many loads they made.
fn loads_with(fault: Fault?) -> Int {
  workload = Workload.new(Plan { chains: 1, moves: 12, neighbor_pages: 8, seed: 1 })
  pages = workload.space.pages()
  var checked = Checked.new(Faulty { flat: FlatMemory.new(pages), fault }, pages)
  _ = workload.run(edit checked)
  checked.memory.loads
}

test "whichever load is wrong, the run stops before it can use that word" {
  set_time_limit(120s)
  loads = loads_with(none)
  expect loads > 200
  for number in 0..loads {
    expect loads_with(:wrong_load(number)) fails WrongWord { .. }
  }
}

test "a lost store is noticed" {
  expect loads_with(:lost_stores) fails WrongWord { found: 0, .. }
}

test "a page of the neighbor's that keeps its words when it's freed is noticed" {
  expect loads_with(:lost_discards) fails WrongWord { expected: 0, .. }
}
