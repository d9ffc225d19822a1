// Runs the workload, records it and replays it on the machines, all at once and on all cores. Each
// of those takes the workload's parts in order, so the results don't depend on the timing.
import cores
import parallel
import ./activity { Activity }
import ./machine { Machine }
import ./recording { Recorder, Recording }
import ./workload { Workload }

// The workload waits if it's this many parts ahead of the slowest machine, which limits memory.
const max_lead = 6

pub data Finished { workload: Workload, recorder: Recorder, machines: List<Machine> }

// A job takes what it works on from the agenda, which has none in its place until the job ends.
data Player { machine: Machine?, unplayed: List<Frozen<Recording>> = [], parts_played: Size = 0 }

data Agenda {
  part_size: Size,
  workload: Workload?,
  parts_made: Size = 0,
  unrecorded: Deque<Activity> = Deque(),
  recorder: Recorder?,
  players: List<Player>,
}

type Job =
  | advance(Workload, part_size: Size)
  | record(Recorder, Activity)
  | replay(player: Size, Machine, List<Frozen<Recording>>)

type Done =
  | advanced(Workload, Activity)
  | recorded(Recorder, Frozen<Recording>)
  | replayed(player: Size, Machine, parts: Size)

pub fn run(take workload: Workload, take machines: List<Machine>, part_size: Size) -> Finished {
  var players = List<Player>()
  for machine in take machines { players.push(Player { machine }) }

  recorder = Recorder.new(workload.layout, workload.space.pages())

  // With more jobs out than cores, the workload's would have to queue behind the machines'.
  at_once = cores.count()
  parallel
    .work_through(
      Agenda { part_size, workload, recorder, players },
      at_once,
      next: (edit agenda) => agenda.next_job(),
      run: (take job) => job.run(),
      finish: (edit agenda, take done) => agenda.add(done),
    )
    .into_finished()
}

// The workload goes first, since it's the longest job that can't be shared.
fn Agenda.next_job(edit self) -> Job? {
  has_room = @players.all(player => @parts_made - player.parts_played < max_lead)
  if has_room and @workload is some(idle) and not idle.is_finished() {
    return :advance(try @workload.take(), @part_size)
  }

  if @recorder is not none and @unrecorded.pop_front() is some(activity) {
    return :record(try @recorder.take(), activity)
  }

  at = try @players.find_max_by(player => if player.machine is none {
    0
  } else {
    player.unplayed.size
  })

  edit chosen = @players[at]
  if chosen.unplayed.is_empty() { return none }
  :replay(at, try chosen.machine.take(), replace(edit chosen.unplayed, []))
}

fn Job.run(take self) -> Done {
  match take self {
    :advance(idle, part_size) => {
      var workload = idle
      activity = workload.advance(part_size)
      :advanced(workload, activity)
    }
    :record(idle, activity) => {
      var recorder = idle
      recording = recorder.record(activity)
      :recorded(recorder, Frozen.of(recording))
    }
    :replay(player, idle, recordings) => {
      var machine = idle
      for recording in recordings { machine.replay(recording.value) }
      :replayed(player, machine, recordings.size)
    }
  }
}

fn Agenda.add(edit self, take done: Done) {
  match take done {
    :advanced(workload, activity) => {
      @workload = workload
      @parts_made += 1
      @unrecorded.push_back(activity)
    }
    :recorded(recorder, recording) => {
      @recorder = recorder
      for edit player in @players { player.unplayed.push(recording) }
    }
    :replayed(player, machine, parts) => {
      @players[player].machine = machine
      @players[player].parts_played += parts
    }
  }
}

fn Agenda.into_finished(take self) -> Finished {
  Agenda { workload, recorder, players, .. } = take self
  var machines = List<Machine>()
  for player in take players { machines.push(returned(take player.machine)) }
  Finished { workload: returned(workload), recorder: returned(recorder), machines }
}

fn returned<T>(take lent: T?) -> T { lent else panic("every job has ended") }
