fn run_to_end(plan: Plan) -> (Outcome, List<Int>) {
  var workload = Workload.new(plan), activity = Activity {}
  while not workload.is_finished() { workload.advance(1000, edit activity) }
  (workload.outcome(), workload.chains.contacts.map(contacts => Int(contacts)))
}

const small_plan = Plan { chains: 5, moves: 2000, neighbor_pages: 0, seed: 1 }

test "a seed decides the outcome" {
  expect run_to_end(small_plan) == run_to_end(small_plan)
  expect run_to_end(small_plan) != run_to_end(Plan { ..small_plan, seed: 2 })
}

test "a neighbor doesn't disturb the folding" {
  expect run_to_end(Plan { ..small_plan, neighbor_pages: 50 }) == run_to_end(small_plan)
}

test "the race is won by the chain with the most contacts" {
  (outcome, contacts) = run_to_end(small_plan)
  expect outcome.winner_contacts > 5 and outcome.winner_contacts == contacts.max()
}

test "with no moves, the chain stays straight" {
  (outcome, _) = run_to_end(Plan { ..small_plan, moves: 0 })
  winner_shape = List.filled_by(48, column => (Int(column), 0))
  expect outcome
    == Outcome { winner_shape, winner_contacts: 0, traced_moves: 0, traced_contacts: 0 }
}

test "a full trace keeps only the latest moves" {
  (outcome, _) = run_to_end(Plan { ..small_plan, chains: 1, moves: 50_000 })
  expect outcome.traced_moves == 4096
}
