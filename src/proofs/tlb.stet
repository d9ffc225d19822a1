// What's true of the cache's log, and of a batch that's partly done.
part of tlb

spec fn is_last_use(last_uses: [u32], key: Int, time: Int) -> Bool {
  0 <= key < last_uses.size and last_uses[key] == time
}

spec fn is_logged(log: [u32], key: Int, place: Int) -> Bool {
  0 <= place < log.size and log[place] == key
}

// The keys in log[1..end] are in their order of use, which was between these times.
spec fn are_in_order(log: [u32], end: Int, last_uses: [u32], from: Int, until: Int) -> Bool {
  end <= log.size
    and (every at in 1..end {
      0 < log[at] < last_uses.size and from <= last_uses[log[at]] < until
    })
    and every later in 1..end {
      every at in 1..later { last_uses[log[at]] < last_uses[log[later]] }
    }
}

spec fn key_of(first_key: Int, visit: Visit, order: Int) -> Int {
  (first_key + visit.page()) / if order == 8 { 256 } else if order == 4 { 16 } else { 1 }
}

spec fn Touches.has_time(self, first: Int, end: Int, time: Int) -> Bool {
  0 <= first and end <= batch_size and any at in first..end { @times[at] == time }
}

spec fn Touches.has_distinct_times(self, count: Int) -> Bool {
  count <= batch_size and every later in 0..count {
    every at in 0..later { @times[at] != @times[later] }
  }
}

// The first `done` touches each have a place of their own in log[now..now + count], and nothing
// else has been written.
spec fn is_logged_to(
  done: Int,
  count: Int,
  touches: Touches,
  start: Int,
  now: Int,
  before: [u32],
  log: [u32],
) -> Bool {
  touches.has_distinct_times(done)
    and log.size == before.size
    and (every at in 0..done {
      place = touches.times[at] - start
      now <= place < now + count
        and is_logged(log, touches.keys[at], place)
        and log[place] != no_key
    })
    and every place in 1..log.size {
      log[place] == before[place] or touches.has_time(0, done, start + place)
    }
}

// Each write fills at most one of the batch's places, so if none was wasted, all is well so far.
spec fn may_be_logged_to(
  done: Int,
  count: Int,
  touches: Touches,
  start: Int,
  now: Int,
  before: [u32],
  log: [u32],
) -> Bool {
  require 0 <= now <= now + count <= log.size

  filled = log[now..now + count].count(key => key != no_key)
  filled < done or (filled == done and is_logged_to(done, count, touches, start, now, before, log))
}

spec data Span { start: Int, oldest: Int, now: Int }

// Tlb's claims hold, except that the touches from `done` on aren't yet their keys' last uses.
spec fn is_superseded_to(
  done: Int,
  count: Int,
  touches: Touches,
  span: Span,
  before: [u32],
  last_uses: [u32],
  log: [u32],
) -> Bool {
  Span { start, oldest, now } = span
  0 <= done <= count
    and 1 <= oldest <= now <= log.size
    and last_uses.size == before.size
    and touches.has_distinct_times(count)
    and (every at in done..count {
      place = touches.times[at] - start
      oldest <= place < now and log[place] == touches.keys[at] and log[place] != no_key
    })
    and (every at in 0..done {
      touches.keys[at] < last_uses.size and last_uses[touches.keys[at]] >= touches.times[at]
    })
    and (every place in oldest..log.size {
      log[place] == no_key
        or (place < now and is_last_use(last_uses, log[place], start + place))
        or touches.has_time(done, count, start + place)
    })
    and (every key in 1..last_uses.size {
      if last_uses[key] >= start + oldest {
        is_logged(log[..now], key, last_uses[key] - start)
          and not touches.has_time(done, count, last_uses[key])
      }
    })
    and every key in 1..last_uses.size {
      last_uses[key] == before[key]
        or (last_uses[key] > before[key] and any at in 0..done { touches.keys[at] == key })
    }
}
