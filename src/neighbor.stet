// Another program on the same machine. It keeps refilling small buffers to random lengths, which
// takes memory from the workload and leaves the free frames scattered.
import random { Rng }
import ./activity { Activity }
import ./address_space { AddressSpace }
import ./pages { Page, PageCount }

// This is too small for a superpage.
const buffer_pages = 8

// Each buffer is a region of its own, and is listed by its first page.
pub type Neighbor { pub readonly buffers: List<Page>, rng: Rng }

pub fn Neighbor.new(edit space: AddressSpace, pages: PageCount, rng: Rng) -> Neighbor {
  var buffers = List<Page>()
  for _ in 0..pages.ceil_div(buffer_pages) { buffers.push(space.add_region(buffer_pages)) }
  Neighbor { buffers, rng }
}

// It starts by filling every buffer and then trimming each, as if it had been running for a while.
pub fn Neighbor.fill_buffer(edit self, number: Size, edit activity: Activity) {
  @fill(@buffers[number], buffer_pages, edit activity)
}

pub fn Neighbor.trim_buffer(edit self, number: Size, edit activity: Activity) {
  first = @buffers[number]
  for page in first + @random_length()..first + buffer_pages { activity.discard(page) }
}

// Reads one buffer back, frees it, and fills it to a new length.
pub fn Neighbor.take_turn(edit self, edit activity: Activity) {
  first = @rng.choice(@buffers) else return
  for page in first..first + buffer_pages {
    activity.add_run(page, :load)
    activity.discard(page)
  }

  pages = @random_length()
  @fill(first, pages, edit activity)
}

fn Neighbor.random_length(edit self) -> Int { @rng.below(buffer_pages + 1) }

fn Neighbor.fill(edit self, first: Page, pages: Int, edit activity: Activity) {
  for page in first..first + pages {
    // The neighbor in ./words draws the word that it stores. This one needs no word, but has to
    // draw it too, or the two would go on to choose different buffers and lengths.
    _ = @rng.next()
    activity.add_run(page, :store)
  }
}
