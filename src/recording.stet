// What a machine sees of a part of the workload. That's the same on every machine, so the workload
// only runs once, and each machine replays its recordings.
import ./activity { Activity }
import ./bursts { max_visits_per_move }
import ./moves { Layout }
import ./pages { PageCount }
import ./ram { Ram }
import ./visit { Visit, row_size }

pub const accesses_per_sample = 1 << 16

pub type Event =
  | visit(Visit)
  | discard(page: u32)
  | moves(first: u32, end: u32)
  | sample
  | sampled_move(number: u32, accesses_before: u32)  // a move with a sample partway through it

pub data Recording {
  events: List<Event> = [],
  visits: List<Visit> = [],      // those of the log's moves
  first_visits: List<u32> = [],  // where each move's visits start, and where the last one's end

  // These give a move's accesses, for a machine that has to make them one by one.
  activity: Activity = Activity {},
  layout: Layout,
}

pub fn Recording.visits_of(self, first_move: Int, end_move: Int) -> [Visit] {
  @visits[@first_visits[first_move]..@first_visits[end_move]]
}

// `flat` has no machine behind it, and says what each machine has to read.
pub type Recorder { pub readonly accesses: Size = 0, pub readonly flat: Ram }

pub fn Recorder.new(pages: PageCount) -> Recorder { Recorder { flat: Ram.new(pages) } }

// Fills in a recording from its activity.
pub fn Recorder.record(edit self, edit recording: Recording) {
  recording.events.clear()
  recording.visits.clear()
  recording.first_visits.clear()
  recording.activity.log.cells.grow_by(bursts.cells_per_read, 0)
  recording.first_visits.grow_by(recording.activity.log.moves.size + 1, 0)
  recording.visits.reserve(3 * recording.activity.log.moves.size)

  var next_move = 0
  for at in 0..recording.activity.actions.size {
    match recording.activity.actions[at] {
      :run(visit, accesses) => @add_run(edit recording, visit, accesses)
      :discard(page) => {
        recording.events.push(:discard(page))
        @flat.words[page] = 0
      }
      :moves(end) => {
        @add_moves(edit recording, next_move, end)
        next_move = end
      }
    }
  }

  recording.visits.grow_by(row_size, Visit(0, :load))
}

// A sample is taken just before each access whose number is a multiple of accesses_per_sample.
fn accesses_before_sample(accesses: Size) -> Int {
  accesses_per_sample - 1 - accesses % accesses_per_sample
}

// Only the first of a run of like accesses to a page can miss or change anything.
fn Recorder.add_run(edit self, edit recording: Recording, visit: Visit, accesses: Int) {
  require 1 <= accesses <= accesses_per_sample

  before_sample = accesses_before_sample(@accesses)
  if before_sample == 0 { recording.events.push(:sample) }
  recording.events.push(:visit(visit))
  if 0 < before_sample < accesses { recording.events.push(:sample) }
  @flat.visit(visit.page(), visit)
  @accesses += accesses
}

simd fn Recorder.add_moves(edit self, edit recording: Recording, first: Size, end: Size) {
  first_visit = recording.visits.size
  recording.visits.grow_by(max_visits_per_move * (end - first), Visit(0, :load))

  edit visits = recording.visits[..]
  edit ends = recording.first_visits[first + 1..]
  (cells, layout) = (recording.activity.log.cells[..], copy recording.layout)
  var visit_count = first_visit, accesses = @accesses, unlisted = first
  for at, move in recording.activity.log.moves[first..end] {
    edit out = visits[visit_count..visit_count + max_visits_per_move]
    totals = bursts.summarize(move, cells, layout, edit out)
    visit_count += totals.visits
    ends[at] = u32(visit_count)
    if accesses_before_sample(accesses) < totals.accesses {
      number = u32(first + at)
      recording.events.push(:moves(u32(unlisted), number))
      recording.events.push(:sampled_move(number, u32(accesses_before_sample(accesses))))
      unlisted = Int(number) + 1
    }

    accesses += totals.accesses
  }

  @accesses = accesses
  recording.visits.truncate(visit_count)
  recording.events.push(:moves(u32(unlisted), u32(end)))
  @flat.visit_all(recording.visits[first_visit..], (_, visit) => visit.page())
}
