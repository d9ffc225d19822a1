// A queue of distinct small numbers, from which any member can be removed in constant time.

const absent = u32.max_value()

data Links { previous: u32, next: u32 }

// The members form a ring with one extra node, the last in `links`, which marks the queue's ends.
pub type IndexQueue { links: List<Links>, pub readonly size: Size }

// Makes an empty queue for the numbers below `limit`.
pub fn IndexQueue.new(limit: Size) -> IndexQueue {
  require limit < absent

  var links = List.filled(limit, Links { previous: absent, next: absent })
  links.push(Links { previous: u32(limit), next: u32(limit) })
  IndexQueue { links, size: 0 }
}

fn IndexQueue.limit(self) -> Int { @links.size - 1 }

pub fn IndexQueue.has(self, index: Size) -> Bool {
  index < @limit() and @links[index].next != absent
}

pub fn IndexQueue.oldest(self) -> Size? {
  if @size == 0 { none } else { Size(@links[@limit()].next) }
}

pub fn IndexQueue.newest(self) -> Size? {
  if @size == 0 { none } else { Size(@links[@limit()].previous) }
}

pub fn IndexQueue.push(edit self, index: Size) {
  require index < @limit(), not @has(index)

  end = @limit()
  previous = @links[end].previous
  @links[index] = Links { previous, next: u32(end) }
  @links[previous].next = u32(index)
  @links[end].previous = u32(index)
  @size += 1
}

pub fn IndexQueue.remove(edit self, index: Size) {
  require @has(index)

  Links { previous, next } = replace(edit @links[index], Links { previous: absent, next: absent })
  @links[previous].next = next
  @links[next].previous = previous
  @size -= 1
}
