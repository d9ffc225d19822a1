// Runs the workload, records it and replays it on the machines, all at once and on all cores. Each
// of those takes the workload's parts in order, so the results don't depend on the timing.
import cores
import parallel
import ./machine { Machine }
import ./recording { Recorder, Recording }
import ./workload { Workload }

// This many recordings are used over and over, so the workload can be that far ahead of a machine.
const recording_count = 8

pub data Finished { workload: Workload, recorder: Recorder, machines: List<Machine> }

// A job takes what it works on from the agenda, which has none in its place until the job ends.
data Player { machine: Machine?, played: Size = 0 }

data Agenda {
  part_size: Size,
  workload: Workload?,
  recorder: Recorder?,
  players: List<Player>,

  // A recording goes through these in turn. A player counts those in `playing` that it has
  // finished.
  spare: List<Recording>,
  unrecorded: Deque<Recording> = Deque(),
  playing: List<Frozen<Recording>> = [],
}

type Job =
  | advance(Workload, Recording, part_size: Size)
  | record(Recorder, Recording)
  | replay(player: Size, Machine, List<Frozen<Recording>>)

type Done =
  | advanced(Workload, Recording)
  | recorded(Recorder, Frozen<Recording>)
  | replayed(player: Size, Machine, parts: Size)

pub fn run(take workload: Workload, take machines: List<Machine>, part_size: Size) -> Finished {
  // With more jobs out than cores, the workload's would have to queue behind the machines'.
  at_once = cores.count()
  parallel
    .work_through(
      Agenda.new(workload, machines, part_size),
      at_once,
      next: (edit agenda) => agenda.next_job(),
      run: (take job) => job.run(),
      finish: (edit agenda, take done) => agenda.add(done),
    )
    .into_finished()
}

fn Agenda.new(take workload: Workload, take machines: List<Machine>, part_size: Size) -> Agenda {
  var players = List<Player>()
  for machine in take machines { players.push(Player { machine }) }
  Agenda {
    part_size,
    recorder: Recorder.new(workload.space.pages()),
    spare: List.filled(recording_count, Recording { layout: workload.layout }),
    workload,
    players,
  }
}

// The workload goes first, since it's the longest job that can't be shared.
fn Agenda.next_job(edit self) -> Job? {
  @reclaim_recordings()
  if @workload is some(idle) and not idle.is_finished() and @spare.pop() is some(recording) {
    return :advance(try @workload.take(), recording, @part_size)
  }

  if @recorder is not none and @unrecorded.pop_front() is some(recording) {
    return :record(try @recorder.take(), recording)
  }

  // Of the machines that are idle, this is the furthest behind.
  at = try @players.find_min_by(player => (player.machine is none, player.played))
  edit chosen = @players[at]
  if chosen.played == @playing.size { return none }
  :replay(at, try chosen.machine.take(), copy @playing[chosen.played..])
}

fn Agenda.reclaim_recordings(edit self) {
  while not @playing.is_empty() and @players.all(player => player.played > 0) {
    for edit player in @players { player.played -= 1 }
    var played = @playing.remove(0)
    played.edit_value((edit recording) => {
      empty = Recording { layout: recording.layout }
      @spare.push(replace(edit recording, empty))
    })
  }
}

fn Job.run(take self) -> Done {
  match take self {
    :advance(idle, spare, part_size) => {
      var workload = idle, recording = spare
      workload.advance(part_size, edit recording.activity)
      :advanced(workload, recording)
    }
    :record(idle, unrecorded) => {
      var recorder = idle, recording = unrecorded
      recorder.record(edit recording)
      :recorded(recorder, Frozen.of(recording))
    }
    :replay(player, idle, recordings) => {
      var machine = idle
      for recording in recordings { machine.replay(recording.value) }
      :replayed(player, machine, recordings.size)
    }
  }
}

fn Agenda.add(edit self, take done: Done) {
  match take done {
    :advanced(workload, recording) => {
      @workload = workload
      @unrecorded.push_back(recording)
    }
    :recorded(recorder, recording) => {
      @recorder = recorder
      @playing.push(recording)
    }
    :replayed(player, machine, parts) => {
      @players[player].machine = machine
      @players[player].played += parts
    }
  }
}

fn Agenda.into_finished(take self) -> Finished {
  Agenda { workload, recorder, players, .. } = take self
  var machines = List<Machine>()
  for player in take players { machines.push(returned(take player.machine)) }
  Finished { workload: returned(workload), recorder: returned(recorder), machines }
}

fn returned<T>(take lent: T?) -> T { lent else panic("every job has ended") }
