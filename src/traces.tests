test "each trace has its chain's latest moves" {
  var traces = Traces.new(2), histories = List.filled(2, List<Int>())
  for move in 0..each(0, 47, 48, 49, 6143, 6144, 6145, 13_000) {
    chain = u16(move % 3 == 0)
    expect traces.add(chain, u8(move % 23)) == histories[chain].size % 4096
    histories[chain].push(move % 23)
  }

  for chain, history in histories { expect traces.size_of(u16(chain)) == min(history.size, 4096) }
  expect traces.total_contacts() == histories.sum(history => history.last_items(4096).sum())
}
