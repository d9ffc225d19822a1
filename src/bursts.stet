// Sums up a move's accesses as a burst of visits.
import ./moves { Layout, Part, part_count }
import ./protein { Cell, Move }
import ./visit { Access, Visit }

// Adds the move's burst, and then a visit to the trace if it was kept. Returns how many accesses
// those stand for.
pub fn add_move(move: Move, cells: [Cell], layout: Layout, edit visits: List<Visit>) -> Int {
  var used = [Part(0); part_count], used_count = 0, accesses = 0
  var last_accesses = [0; part_count], is_stored = [false; part_count]
  moves.each_access(move, cells, (part, access) => {
    if last_accesses[part] == 0 {
      used[used_count] = part
      used_count += 1
    }

    accesses += 1
    last_accesses[part] = accesses
    if access is :store { is_stored[part] = true }
  })

  for first, part in used[..used_count] {
    last = last_accesses.count(other => 0 < other < last_accesses[part])
    access: Access = if is_stored[part] { :store } else { :load }
    visits.push(Visit(layout.page(move.chain, part), access, first, last))
  }

  if move.fate is not :kept { return accesses }
  visits.push(Visit(layout.trace_page(move.chain, move.trace_page), :store))
  accesses + 1
}
