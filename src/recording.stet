// What a machine sees of a part of the workload. That's the same on every machine, so the workload
// only runs once, and each machine replays its recordings.
import ./activity { Activity }
import ./moves { Layout }
import ./pages { Page, PageCount }
import ./protein { MoveLog }
import ./ram { Ram }
import ./visit { Visit }

pub const accesses_per_sample = 1 << 16

pub type Event = visit(Visit) | discard(Page) | sample

pub data Recording { events: List<Event> = [] }

// `plain` has no machine behind it, and says what each machine has to read.
pub type Recorder { layout: Layout, pub readonly accesses: Size = 0, pub readonly plain: Ram }

pub fn Recorder.new(layout: Layout, pages: PageCount) -> Recorder {
  Recorder { layout, plain: Ram.new(pages) }
}

pub fn Recorder.record(edit self, activity: Activity) -> Recording {
  var recording = Recording {}, next_move = 0
  for action in activity.actions {
    match action {
      :run(visit, accesses) => @add_run(edit recording, visit, accesses)
      :discard(page) => {
        recording.events.push(:discard(page))
        @plain.words[page] = 0
      }
      :moves(end) => {
        for number in next_move..Int(end) { @add_move(edit recording, activity.log, number) }
        next_move = end
      }
    }
  }

  recording
}

// A sample is taken just before each access whose number is a multiple of accesses_per_sample.
fn Recorder.accesses_before_sample(self) -> Int {
  accesses_per_sample - 1 - @accesses % accesses_per_sample
}

// Only the first of a run of like accesses to a page can miss or change anything.
fn Recorder.add_run(edit self, edit recording: Recording, visit: Visit, accesses: Int) {
  require 1 <= accesses <= accesses_per_sample

  before_sample = @accesses_before_sample()
  if before_sample == 0 { recording.events.push(:sample) }
  recording.events.push(:visit(visit))
  if 0 < before_sample < accesses { recording.events.push(:sample) }
  @plain.visit(visit.page(), visit)
  @accesses += accesses
}

fn Recorder.add_move(edit self, edit recording: Recording, log: MoveLog, number: Int) {
  move = log.moves[number]
  moves.each_access(move, log.cells, (part, access) => {
    @add_run(edit recording, Visit(@layout.page(move.chain, part), access), 1)
  })

  if move.fate is :kept {
    @add_run(edit recording, Visit(@layout.trace_page(move.chain, move.trace_page), :store), 1)
  }
}
