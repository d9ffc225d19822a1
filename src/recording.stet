// What a machine sees of a part of the workload. That's the same on every machine, so the workload
// only runs once, and each machine replays its recordings.
import ./activity { Activity }
import ./bursts
import ./moves { Layout }
import ./pages { Page, PageCount }
import ./protein { MoveLog }
import ./ram { Ram }
import ./visit { Visit }

pub const accesses_per_sample = 1 << 16

pub type Event =
  | visit(Visit)
  | discard(page: u32)
  | moves(first: u32, end: u32)
  | sample
  | sampled_move(number: u32, accesses_before: u32)  // a move with a sample partway through it

pub data Recording {
  events: List<Event> = [],
  visits: List<Visit> = [],       // those of the log's moves
  first_visits: List<u32> = [0],  // where each move's visits start, and where the last one's end

  // These give a move's accesses, for a machine that has to make them one by one.
  log: MoveLog,
  layout: Layout,
}

pub fn Recording.visits_of(self, first_move: Int, end_move: Int) -> [Visit] {
  @visits[@first_visits[first_move]..@first_visits[end_move]]
}

// `plain` has no machine behind it, and says what each machine has to read.
pub type Recorder { layout: Layout, pub readonly accesses: Size = 0, pub readonly plain: Ram }

pub fn Recorder.new(layout: Layout, pages: PageCount) -> Recorder {
  Recorder { layout, plain: Ram.new(pages) }
}

pub fn Recorder.record(edit self, take activity: Activity) -> Recording {
  Activity { actions, log } = take activity
  var recording = Recording { log, layout: @layout }, next_move = 0
  for action in actions {
    match action {
      :run(visit, accesses) => @add_run(edit recording, visit, accesses)
      :discard(page) => {
        recording.events.push(:discard(page))
        @plain.words[page] = 0
      }
      :moves(end) => {
        @add_moves(edit recording, next_move, end)
        next_move = end
      }
    }
  }

  recording
}

// A sample is taken just before each access whose number is a multiple of accesses_per_sample.
fn Recorder.accesses_before_sample(self) -> Int {
  accesses_per_sample - 1 - @accesses % accesses_per_sample
}

// Only the first of a run of like accesses to a page can miss or change anything.
fn Recorder.add_run(edit self, edit recording: Recording, visit: Visit, accesses: Int) {
  require 1 <= accesses <= accesses_per_sample

  before_sample = @accesses_before_sample()
  if before_sample == 0 { recording.events.push(:sample) }
  recording.events.push(:visit(visit))
  if 0 < before_sample < accesses { recording.events.push(:sample) }
  @plain.visit(visit.page(), visit)
  @accesses += accesses
}

fn Recorder.add_moves(edit self, edit recording: Recording, first: Int, end: Int) {
  var unlisted = first
  for number in first..end {
    move = recording.log.moves[number]
    accesses = bursts.add_move(move, recording.log.cells, @layout, edit recording.visits)
    recording.first_visits.push(u32(recording.visits.size))
    if @accesses_before_sample() < accesses {
      recording.events.push(:moves(u32(unlisted), u32(number)))
      recording.events.push(:sampled_move(u32(number), u32(@accesses_before_sample())))
      unlisted = number + 1
    }

    @accesses += accesses
  }

  recording.events.push(:moves(u32(unlisted), u32(end)))
  for visit in recording.visits[recording.first_visits[first]..] {
    @plain.visit(visit.page(), visit)
  }
}
