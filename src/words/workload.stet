// The word workload, which runs as the simulated program would: an access at a time, with all of
// its data in a Memory. ../workload.stet describes it, and works out the same accesses far more
// quickly. This one is the check on that, so they mustn't share their folding or the layout of
// their arrays.
import random
import ../address_space { AddressSpace }
import ../pages { Address, words_per_page }
import ../workload { Outcome, Plan }
import ./memory { Memory }
import ./neighbor { Neighbor }
import ./protein { Chain, lattice_words, record_words }

const temperatures = [0.5, 0.4, 0.33, 0.27]

// A trace is a ring of a chain's contacts after each of its latest moves.
const trace_words = 4096

const moves_per_neighbor_turn = 256

pub type Workload {
  plan: Plan,
  pub readonly space: AddressSpace,
  records: Address,
  lattices: Address,
  traces: Address,
  neighbor: Neighbor,
}

pub fn Workload.new(plan: Plan) -> Workload {
  var space = AddressSpace()
  records = add_array(edit space, plan.chains * record_words)
  lattices = add_array(edit space, plan.chains * lattice_words)
  traces = add_array(edit space, plan.chains * trace_words)
  neighbor = Neighbor.new(edit space, plan.neighbor_pages)
  Workload { plan, space, records, lattices, traces, neighbor }
}

fn add_array(edit space: AddressSpace, words: Int) -> Address {
  space.add_region(words.ceil_div(words_per_page)) * words_per_page
}

fn Workload.chain(self, number: Int) -> Chain {
  Chain { record: @records + number * record_words, lattice: @lattices + number * lattice_words }
}

fn Workload.trace_entry(self, number: Int, move: Int) -> Address {
  @traces + number * trace_words + move % trace_words
}

// The accesses depend only on the plan and on what the loads return.
pub fn Workload.run<M: Memory>(self, edit memory: M) -> Outcome {
  // The neighbor has its own random numbers, so that its size doesn't change the folds.
  var neighbor_rng = random.stream(@plan.seed, 1)
  @neighbor.start(edit memory, edit neighbor_rng)

  var rng = random.new(@plan.seed), kept_moves = List.filled(@plan.chains, 0)
  var racing = List.filled_by(@plan.chains, number => number)
  for number in racing { @chain(number).start(edit memory, rng.below(lattice_words)) }

  for stage, temperature in temperatures {
    // The stages' shares add up to all of the moves.
    for move in 0..(@plan.moves + stage) / temperatures.size {
      if move % moves_per_neighbor_turn == 0 { @neighbor.take_turn(edit memory, edit neighbor_rng) }
      number = racing[rng.below(racing.size)]
      contacts = @chain(number).try_move(edit memory, edit rng, temperature) else continue
      memory.store(@trace_entry(number, kept_moves[number]), u32(contacts))
      kept_moves[number] += 1
    }

    racing = @better_half(edit memory, racing)
  }

  // Reading the traces brings back pages that have long been cold.
  var traced_moves = 0, traced_contacts = 0
  for number, moves in kept_moves {
    for move in 0..min(moves, trace_words) {
      traced_moves += 1
      traced_contacts += memory.load(@trace_entry(number, move))
    }
  }

  best = @chain(racing[0])
  Outcome {
    winner_shape: best.shape(edit memory),
    winner_contacts: best.contacts(edit memory),
    traced_moves,
    traced_contacts,
  }
}

// The best chain comes first.
fn Workload.better_half<M: Memory>(self, edit memory: M, racing: [Int]) -> List<Int> {
  var ranked = List<(Int, Int)>()
  for number in racing { ranked.push((-@chain(number).contacts(edit memory), number)) }
  ranked.sort()
  ranked[..racing.size.ceil_div(2)].map(((_, number)) => number)
}
