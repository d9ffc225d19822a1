type Index = Int where 0 <= it < 6

test "a queue agrees with a list" (toggles: List<Index>) {
  var queue = IndexQueue.new(6), model = List<Size>()
  for index in toggles {
    if model.find(index) is some(at) {
      _ = model.remove(at)
      queue.remove(index)
    } else {
      model.push(index)
      queue.push(index)
    }

    expect queue.size == model.size
    expect queue.oldest() == model.first() and queue.newest() == model.last()
    for other in 0..8 { expect queue.has(other) == model.has(other) }
  }
}
