// The workload: many copies of a protein race to fold. It runs in stages, each colder than the
// last, and only the better half of the chains goes on to the next. That uses memory in three ways:
// - The chains' records are dense, and always in use.
// - The lattices are filled at the start, but a chain only uses a page or two of its four, and none
//   once it has dropped out. So their superpages have cold parts.
// - The traces have room for a long history, which few chains need. So their reservations don't
//   fill.
import random { Rng }
import ./activity { Activity }
import ./address_space { AddressSpace }
import ./moves { Layout, lattice_pages, record_words, trace_words }
import ./neighbor { Neighbor }
import ./pages { Page, words_per_page }
import ./protein { Chains, lattice_words }
import ./traces { Traces }

const temperatures = [0.5, 0.4, 0.33, 0.27]
const chances = temperatures.map(temperature => protein.chances_at(temperature))

const moves_per_neighbor_turn = 256

// With these limits, everything fits in the machine's virtual addresses.
pub type ChainCount = Int where 1 <= it <= 65_536
pub const max_neighbor_pages = 1 << 18
pub type NeighborPages = Int where 0 <= it <= max_neighbor_pages

pub data Plan { chains: ChainCount, moves: Size, neighbor_pages: NeighborPages, seed: u64 }

// A phase is cut into short steps, so that the workload can stop after any of them.
type Phase =
  | fill_buffers
  | trim_buffers
  | lay_out
  | fold(stage: Int)
  | rank
  | read_traces
  | read_best

pub type Workload {
  plan: Plan,
  pub readonly space: AddressSpace,
  pub readonly layout: Layout,
  neighbor: Neighbor,
  rng: Rng,
  chains: Chains,
  racing: List<u16>,  // the chains that are left, with the best first after each stage
  traces: Traces,
  phases: Deque<Phase>,   // what's left to do
  steps_taken: Size = 0,  // in the first of those
}

// This has the winner's last fold. It may have had a better one earlier, and so may any other
// chain.
pub data Outcome {
  winner_shape: List<(Int, Int)>,
  winner_contacts: Int,
  traced_moves: Int,
  traced_contacts: Int,  // the sum over those moves
}

pub fn Workload.new(plan: Plan) -> Workload {
  var space = AddressSpace()
  records = add_array(edit space, plan.chains * record_words)
  lattices = add_array(edit space, plan.chains * lattice_words)
  traces = add_array(edit space, plan.chains * trace_words)

  // The neighbor has its own random numbers, so that its size doesn't change the folds.
  neighbor = Neighbor.new(edit space, plan.neighbor_pages, random.stream(plan.seed, 1))

  var phases = Deque<Phase>()
  for phase in [Phase.fill_buffers, Phase.trim_buffers, Phase.lay_out] { phases.push_back(phase) }
  for stage in 0..temperatures.size {
    phases.push_back(:fold(stage))
    phases.push_back(:rank)
  }

  // Reading the traces brings back pages that have long been cold.
  phases.push_back(:read_traces)
  phases.push_back(:read_best)

  Workload {
    plan,
    space,
    layout: Layout { records, lattices, traces },
    neighbor,
    rng: random.new(plan.seed),
    chains: Chains.new(plan.chains),
    racing: List.filled_by(plan.chains, chain => u16(chain)),
    traces: Traces.new(plan.chains),
    phases,
  }
}

fn add_array(edit space: AddressSpace, words: Int) -> Page {
  space.add_region(words.ceil_div(words_per_page))
}

pub fn Workload.is_finished(self) -> Bool { @phases.is_empty() }

// Runs for about this many moves and other actions, or to the end, and puts those in `activity`.
pub fn Workload.advance(edit self, amount: Size, edit activity: Activity) {
  activity.clear()
  activity.log.moves.reserve(amount + moves_per_neighbor_turn)
  while @phases.first() is some(phase)
      and activity.actions.size + activity.log.moves.size < amount {
    if @steps_taken < @steps_in(phase) {
      @take_step(phase, @steps_taken, edit activity)
      @steps_taken += 1
    } else {
      _ = @phases.pop_front()
      @steps_taken = 0
    }
  }
}

// The stages' shares add up to all of the moves.
fn Workload.moves_in(self, stage: Int) -> Int { (@plan.moves + stage) / temperatures.size }

fn Workload.steps_in(self, phase: Phase) -> Int {
  match phase {
    :fill_buffers | :trim_buffers => @neighbor.buffers.size
    :lay_out | :read_traces => @plan.chains
    :fold(stage) => @moves_in(stage).ceil_div(moves_per_neighbor_turn)
    :rank | :read_best => 1
  }
}

fn Workload.take_step(edit self, phase: Phase, step: Size, edit activity: Activity) {
  match phase {
    :fill_buffers => @neighbor.fill_buffer(step, edit activity)
    :trim_buffers => @neighbor.trim_buffer(step, edit activity)
    :lay_out => @lay_out(u16(step), edit activity)
    :fold(stage) => {
      @neighbor.take_turn(edit activity)
      moves_left = @moves_in(stage) - step * moves_per_neighbor_turn
      @try_moves(min(moves_left, moves_per_neighbor_turn), chances[stage], edit activity)
    }
    :rank => @drop_worse_half(edit activity)
    :read_traces => @read_trace(u16(step), edit activity)
    // It loads both ends of each bond, and then the contacts.
    :read_best => activity.add_run(@layout.record_page(@racing[0]), :load, 2 * protein.length - 1)
  }
}

// Clears the chain's lattice, and starts it at a random cell.
fn Workload.lay_out(edit self, chain: u16, edit activity: Activity) {
  for part in 0..lattice_pages {
    activity.add_run(@layout.lattice_page(chain, part), :store, words_per_page)
  }

  activity.log.moves.push(@chains.lay_out(chain, @rng.below(lattice_words)))
  activity.end_moves()
}

simd fn Workload.try_moves(edit self, count: Int, stage_chances: [F64], edit activity: Activity) {
  var rng = @rng
  for _ in 0..count {
    chain = @racing[rng.below(@racing.size)]
    var move = @chains.try_move(chain, edit rng, stage_chances, edit activity.log.cells)
    if move.fate is :kept {
      move.trace_page = u8(@traces.add(chain, @chains.contacts[chain]) / words_per_page)
    }

    activity.log.moves.push(move)
  }

  @rng = rng
  activity.end_moves()
}

fn Workload.drop_worse_half(edit self, edit activity: Activity) {
  for chain in @racing { activity.add_run(@layout.record_page(chain), :load) }
  contacts = @chains.contacts
  @racing.sort_by_int(chain => Int(chain) - contacts.size * Int(contacts[chain]))
  @racing.truncate(@racing.size.ceil_div(2))
}

fn Workload.read_trace(self, chain: u16, edit activity: Activity) {
  words = @traces.size_of(chain)
  for first in 0..words by words_per_page {
    page = @layout.trace_page(chain, first / words_per_page)
    activity.add_run(page, :load, min(words - first, words_per_page))
  }
}

pub fn Workload.outcome(self) -> Outcome {
  require @is_finished()

  Outcome {
    winner_shape: @chains.shape(@racing[0]),
    winner_contacts: @chains.contacts[@racing[0]],
    traced_moves: @traces.total_size(),
    traced_contacts: @traces.total_contacts(),
  }
}
