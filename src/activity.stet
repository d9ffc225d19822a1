// What the workload and its neighbor did in a part of their run.
import ./pages { Page }
import ./protein { MoveLog }
import ./visit { Access, Visit }

pub type Action =
  | run(Visit, accesses: u16)  // loads from one page, or stores to it
  | discard(page: u32)
  | moves(end: u32)  // the log's next moves, up to this one

pub data Activity { actions: List<Action> = [], log: MoveLog = MoveLog {} }

pub fn Activity.clear(edit self) {
  @actions.clear()
  @log.moves.clear()
  @log.cells.clear()
}

pub fn Activity.add_run(edit self, page: Page, access: Access, accesses: Int = 1) {
  @actions.push(:run(Visit(page, access), u16(accesses)))
}

pub fn Activity.discard(edit self, page: Page) { @actions.push(:discard(u32(page))) }

// Adds the moves that have been logged since the last call.
pub fn Activity.end_moves(edit self) { @actions.push(:moves(u32(@log.moves.size))) }
