// A queue of distinct small numbers, from which any member can be removed in constant time.

const absent = u32.max_value()

data Links { previous: u32, next: u32 }

// The members form a ring with one extra node, the last in `links`, which marks the queue's ends.
pub type IndexQueue { links: List<Links>, pub readonly size: Size }
  claim 1 <= @links.size <= absent and @links[@limit()].next != absent
  claim @size == @links.count(links => links.next != absent) - 1
  // The neighbors of a node in the ring are in it too, and link back to that node.
  claim every node, links in @links {
    if links.next != absent {
      @links.get(links.previous) is some(previous)
        and previous.next == node
        and @links.get(links.next) is some(next)
        and next.previous == node
        and next.next != absent
    }
  }

// Makes an empty queue for the numbers below `limit`.
pub fn IndexQueue.new(limit: Size) -> IndexQueue {
  require limit < absent
  claim result.limit() == limit and every index: Size { not result.has(index) }

  var links = List.filled(limit, Links { previous: absent, next: absent })
  links.push(Links { previous: u32(limit), next: u32(limit) })
  IndexQueue { links, size: 0 }
}

pub fn IndexQueue.limit(self) -> Int { @links.size - 1 }

pub fn IndexQueue.has(self, index: Size) -> Bool {
  index < @limit() and @links[index].next != absent
}

pub fn IndexQueue.oldest(self) -> Size? {
  claim if result is none {
    every index: Size { not @has(index) }
  }

  if @size == 0 { none } else { Size(@links[@limit()].next) }
}

pub fn IndexQueue.push(edit self, index: Size) {
  require index < @limit(), not @has(index)
  claim @limit() == old @limit()
  claim every other: Size { @has(other) == (other == index or (old self).has(other)) }

  end = @limit()
  previous = @links[end].previous
  @links[index] = Links { previous, next: u32(end) }
  @links[previous].next = u32(index)
  @links[end].previous = u32(index)
  @size += 1
}

pub fn IndexQueue.remove(edit self, index: Size) {
  require @has(index)
  claim @limit() == old @limit()
  claim every other: Size { @has(other) == (other != index and (old self).has(other)) }

  Links { previous, next } = @links[index]
  @links[previous].next = next
  @links[next].previous = previous
  @links[index] = Links { previous: absent, next: absent }
  @size -= 1
}
