// Sums up a move's accesses as a burst of visits, and then a visit to the trace if it was kept.
import masks
import ./moves { Layout, Part, page_step, part_count, part_of }
import ./protein { Cell, Move, is_hydrophobic, is_residue, row_step }
import ./visit { Access, Visit }

pub const max_visits_per_move = part_count + 1

// This many cells are read at once, so a log needs as many to spare at its end.
pub const cells_per_read = 16

pub data Totals { visits: Size, accesses: Size }

// Writes the move's visits at the start of `out`, and may spoil the rest of it.
pub inline fn summarize(move: Move, cells: [Cell], layout: Layout, edit out: [Visit]) -> Totals {
  require out.size == max_visits_per_move

  match move.fate {
    :target_taken | :corner_taken => summarize_blocked(move, layout, edit out)
    :undone | :kept => summarize_nearby(move, cells, layout, edit out)
      else summarize_any(move, cells, layout, edit out)
    :laid_out => summarize_any(move, cells, layout, edit out)
  }
}

// This goes through every access, and the quicker ways below have to agree with it.
fn summarize_any(move: Move, cells: [Cell], layout: Layout, edit out: [Visit]) -> Totals {
  var used = [Part(0); part_count], visits: Size = 0, accesses: Size = 0
  var last_accesses = [0; part_count], is_stored = [false; part_count]
  moves.each_access(move, cells, (part, access) => {
    if last_accesses[part] == 0 {
      used[visits] = part
      visits += 1
    }

    accesses += 1
    last_accesses[part] = accesses
    if access is :store { is_stored[part] = true }
  })

  for first, part in used[..visits] {
    last = last_accesses.count(other => 0 < other < last_accesses[part])
    access: Access = if is_stored[part] { :store } else { :load }
    out[first] = Visit(layout.page(move.chain, part), access, first, last)
  }

  if move.fate is not :kept { return Totals { visits, accesses } }
  out[visits] = trace_visit(move, layout)
  Totals { visits: visits + 1, accesses: accesses + 1 }
}

inline fn trace_visit(move: Move, layout: Layout) -> Visit {
  Visit(layout.trace_page(move.chain, move.trace_page), :store)
}

inline fn summarize_blocked(move: Move, layout: Layout, edit out: [Visit]) -> Totals {
  (target_part, corner_part) = (part_of(move.target), part_of(move.corner))
  out[0] = Visit(layout.record_page(move.chain), :load, 0, 0)
  out[1] = Visit(layout.lattice_page(move.chain, target_part), :load, 1, 1)
  out[2] = Visit(layout.lattice_page(move.chain, corner_part), :load, 2, 2)
  reads_corner = move.fate is :corner_taken
  Totals {
    visits: 2 + Int(reads_corner & (corner_part != target_part)),
    accesses: 2 + Int(is_residue(move.residue(-1))) + Int(reads_corner),
  }
}

// Most moves use the record, the target's page of the lattice, and at most the page nearest to that
// one, in that order. This returns none for a move that may go further.
inline fn summarize_nearby(
  move: Move,
  cells: [Cell],
  layout: Layout,
  edit out: [Visit],
) -> Totals? {
  reach = try reach_of(move, cells)
  (is_kept, count, others) = (move.fate is :kept, Int(move.count), Int(reach.uses_nearest))
  target_part = part_of(move.target)

  // The lattice's last accesses are to the last residue's cell and, for an H, to those around it.
  (from, to) = (moves.old_cell(move, cells, count - 1), moves.new_cell(move, cells, count - 1))
  cell = if is_kept { to } else { from }
  around = row_step * u16(is_hydrophobic(move.residue(count - 1)))
  (above, below) = (part_of(cell -% around), part_of(cell +% around))

  // A kept move ends at the record. One that's undone leaves it just before those accesses.
  pages_after_record = if is_kept { 0 } else { 1 + Int(above != below) }
  record_turn = 1 + others - pages_after_record
  later_turn = others + Int(not is_kept)
  earlier_turn = Int(record_turn == 0)
  target_turn = if above == target_part { later_turn } else { earlier_turn }
  nearest_turn = later_turn + earlier_turn - target_turn

  nearest_access: Access = if reach.stores_to_nearest { :store } else { :load }
  out[0] = Visit(layout.record_page(move.chain), :store, 0, record_turn)
  out[1] = Visit(layout.lattice_page(move.chain, target_part), :store, 1, target_turn)
  out[2] = Visit(layout.lattice_page(move.chain, reach.nearest), nearest_access, 2, nearest_turn)
  out[2 + others] = trace_visit(move, layout)

  bonds = Int(is_residue(move.residue(-1))) + Int(is_residue(move.residue(1)))
  exchange = 4 * count + 8 * reach.hydrophobic_residues
  ending = if is_kept { 3 } else { exchange }
  Totals {
    visits: 2 + others + Int(is_kept),
    accesses: 2 + bonds + moves.follower_loads(move) + exchange + ending,
  }
}

data Reach {
  nearest: Part,
  uses_nearest: Bool,
  stores_to_nearest: Bool,
  hydrophobic_residues: Size,
}

const hydrophobic_mask = masks.bitmask_x64(k => is_residue(k) and is_hydrophobic(k))

inline fn reach_of(move: Move, cells: [Cell]) -> Reach? {
  // A cell's depth is how far it is into the target's page, from the edge that's nearer the target.
  mirror = u16.wrap(-Int(move.target / (page_step / 2) % 2))
  edge = (move.target ^ mirror) / page_step * page_step

  // These have a bit for each residue that moved, about the cell that it left.
  var outside: u64 = 0, shallow: u64 = 0, far: u64 = 0, at = 0
  loop {
    left = cells[Int(move.first_cell) + at..][..cells_per_read]
    var depths = [i16(0); cells_per_read]
    for k in 0..cells_per_read { depths[k] = depth(left[k], mirror, edge) }
    outside |= u64(masks.bitmask_x16(k => depths[k] < 0)) << at
    shallow |= u64(masks.bitmask_x16(k => depths[k] < row_step)) << at
    far |= u64(masks.bitmask_x16(k => is_far(depths[k]))) << at
    at += cells_per_read
    if at >= move.count { break }
  }

  moved = (u64(1) << Int(move.count)) - 1
  if (far & moved) != 0 { return none }

  // The cells around one are read if an H leaves it or comes to it.
  hydrophobic = (hydrophobic_mask >> move.first_residue()) & moved
  arriving = hydrophobic.rotate_right((2 * Int(move.toward)) & 63) & moved
  (uses_corner, corner_depth) = (move.count > 1, depth(move.corner, mirror, edge))
  follower = move.residue(Int(uses_corner))
  reads_nearest = ((shallow & (hydrophobic | arriving)) != 0)
    | (is_hydrophobic(move.leader) & (depth(move.target, mirror, edge) < row_step))
    | (uses_corner & is_hydrophobic(follower) & (corner_depth < row_step))
    | (is_residue(move.residue(1)) & (corner_depth < 0))
  stores_to_nearest = ((outside & moved) != 0) | (uses_corner & (corner_depth < 0))
  Reach {
    nearest: part_of((edge -% page_step) ^ mirror),
    uses_nearest: stores_to_nearest | reads_nearest,
    stores_to_nearest,
    hydrophobic_residues: hydrophobic.count_ones(),
  }
}

inline fn depth(cell: Cell, mirror: u16, edge: Cell) -> i16 { i16.wrap((cell ^ mirror) -% edge) }

// Says whether a cell is in the last row of either page, or past that.
inline fn is_far(cell_depth: i16) -> Bool {
  (cell_depth >= page_step - row_step) | (cell_depth < row_step - page_step)
}
