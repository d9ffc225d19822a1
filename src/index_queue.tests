type Index = Int where 0 <= it < 6

fn oldest_first(take queue: IndexQueue) -> List<Size> {
  var members = List<Size>()
  while queue.oldest() is some(index) {
    members.push(index)
    queue.remove(index)
  }

  members
}

test "a queue agrees with a list" (toggles: List<Index>) {
  var queue = IndexQueue.new(6), model = List<Size>()
  for index in toggles {
    if model.find(index) is some(at) {
      _ = model.remove(at)
      queue.remove(index)
    } else {
      model.push(index)
      queue.push(index)
    }

    expect queue.size == model.size
    expect oldest_first(queue) == model
    for other in 0..8 { expect queue.has(other) == model.has(other) }
  }
}
