// Replays a recording of the workload, as an ordinary run does. Most visits are translated many at
// a time, and a move's accesses are only made one by one where their order may matter.
part of machine

pub fn Machine.replay(edit self, recording: Recording) {
  var scratch = Scratch {}
  for event in recording.events {
    match event {
      :visit(visit) => @visit(visit)
      :discard(page) => @discard(page)
      :moves(first, end) => @replay_moves(recording, first, end, edit scratch)
      :sample => @take_sample()
      :sampled_move(number, accesses_before) => {
        visits = recording.visits_of(number, Int(number) + 1)
        if @prepare(visits) {
          @replay_moves(recording, number, Int(number) + 1, edit scratch)
          @take_sample()
        } else {
          @replay_accesses(recording, number, sample_at: accesses_before)
        }
      }
    }
  }
}

fn Machine.visit(edit self, visit: Visit) {
  claim @flat == (old @flat).after(visit.page(), visit)

  frame = @translate(visit.page(), visit.access())
  @visit_frame(frame, visit)
}

// These two are the only ways for a visit to reach memory.
inline fn Machine.visit_frame(edit self, frame: Frame, visit: Visit) {
  proved require @mmu.tables.frame_of(visit.page()) == frame and @mmu.tables.is_marked_for(visit)
  claim @flat == (old @flat).after(visit.page(), visit)

  @ram.visit(frame, visit)
  @flat = proof_only(@flat.after(visit.page(), visit))
}

inline fn Machine.visit_frames(edit self, frames: [u32], visits: [Visit]) {
  spec pages = visits.map(visit => Int(visit.page()))
  proved require are_translated(@mmu.tables, visits, frames)
  claim @flat == (old @flat).after_all(pages, visits, visits.size)

  spec places = range_list(0, visits.size).map(at => Int(frames[at]))
  proof batch_matches_flat(self, places, pages, visits, visits.size)
  @ram.visit_all(visits, (place, _) => frames[place])
  @flat = proof_only(@flat.after_all(pages, visits, visits.size))
}

fn Machine.replay_moves(
  edit self,
  recording: Recording,
  first: Int,
  end: Int,
  edit scratch: Scratch,
) {
  starts = recording.first_visits
  visits = recording.visits[..]
  var at = Int(starts[first]), number = first
  while at < starts[end] {
    batch = @mmu.translate_batch(visits[at..], Int(starts[end]) - at, edit scratch)
    @counts.misses += batch.misses
    @visit_frames(scratch.walks.frames[..batch.visits], visits[at..at + batch.visits])
    at += batch.visits
    if batch.visits > 0 { continue }

    burst = first_burst(visits[at..])
    if burst is [only] {
      @visit(only)
      at += 1
    } else if not @prepare(burst) {
      while starts[number] < at { number += 1 }
      @replay_accesses(recording, number)
      at = starts[number + 1]
    }
  }
}

// Sets the visits' referenced and dirty bits ahead of time, so that they can join a batch. Returns
// false if the order of their accesses may matter. Bits that are set early then do no harm, since
// none of the pages faults, and those up to the first promotion would have been referenced by then.
fn Machine.prepare(edit self, visits: [Visit]) -> Bool {
  if visits.size > @mmu.tlb.capacity { return false }
  if visits.any(visit => @mmu.tables.walk(visit.page()) is none) { return false }
  for visit in visits {
    if @may_promote(visit.page()) { return false }
    @mmu.mark_used(visit.page(), visit.access())
  }

  true
}

// Referencing a page can only lead to a promotion if it's the last of a larger extent to be used.
fn Machine.may_promote(self, page: Page) -> Bool {
  Mapping { extent, entry } = @mmu.mapping_of(page)
  if entry.referenced or @policy is none { return false }
  if extent.size is not :small { return true }

  around = Extent.around(page, :medium)
  for other in around.first()..around.end() {
    mapping = @mmu.tables.walk(other) else return false
    if mapping.frame_of(other) - other != entry.first_frame - page { return false }
    if other != page and not mapping.entry.referenced { return false }
  }

  true
}

// Makes a move's accesses one by one. Each of its visits reaches memory with the first that's like
// it.
fn Machine.replay_accesses(edit self, recording: Recording, number: Int, sample_at: Int? = none) {
  move = recording.activity.log.moves[number]
  visits = recording.visits_of(number, number + 1)
  var pending: [Visit?; moves.part_count] = [none; moves.part_count], accesses = 0, last_part = -1
  for part in 0..moves.part_count {
    pending[part] =
      visits.first_where(visit => visit.page() == recording.layout.page(move.chain, part))
  }

  moves.each_access(move, recording.activity.log.cells, (part, access) => {
    if accesses == sample_at { @take_sample() }
    accesses += 1

    // The page of the last access is already the cache's newest entry.
    if part == last_part and access is :load { return }
    last_part = part
    page = recording.layout.page(move.chain, part)
    frame = @translate(page, access)
    if pending[part] is some(visit) and visit.access() == access {
      if visit.page() != page { panic("a part's visit is to its page") }
      @visit_frame(frame, visit)
      pending[part] = none
    }
  })

  if move.fate is :kept {
    if accesses == sample_at { @take_sample() }
    @visit(visits[visits.size - 1])
  }
}
