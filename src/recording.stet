// What a machine sees of a part of the workload. That's the same on every machine, so the workload
// only runs once, and each machine replays its recordings.
import ./pages { Page, PageCount }
import ./ram { Ram }
import ./visit { Visit }

pub const accesses_per_sample = 1 << 16

pub type Event = visit(Visit) | discard(Page) | sample

pub data Recording { events: List<Event> = [] }

// `plain` has no machine behind it, and says what each machine has to read.
pub type Recorder { pub readonly accesses: Size = 0, pub readonly plain: Ram }

pub fn Recorder.new(pages: PageCount) -> Recorder { Recorder { plain: Ram.new(pages) } }

// A sample is taken just before each access whose number is a multiple of accesses_per_sample.
fn Recorder.accesses_before_sample(self) -> Int {
  accesses_per_sample - 1 - @accesses % accesses_per_sample
}

// Only the first of a run of like accesses to a page can miss or change anything.
pub fn Recorder.add_run(edit self, edit recording: Recording, visit: Visit, accesses: Int) {
  require 1 <= accesses <= accesses_per_sample

  before_sample = @accesses_before_sample()
  if before_sample == 0 { recording.events.push(:sample) }
  recording.events.push(:visit(visit))
  if 0 < before_sample < accesses { recording.events.push(:sample) }
  @plain.visit(visit.page(), visit)
  @accesses += accesses
}

pub fn Recorder.add_discard(edit self, edit recording: Recording, page: Page) {
  recording.events.push(:discard(page))
  @plain.words[page] = 0
}
