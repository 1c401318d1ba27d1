// Tries many putts from one spot. It gives the player a hint, and it's also the benchmark and the
// check that two machines agree on every path.
//
// The rest of this folder only makes that fast, and the game needs none of it. volley.stet plays
// the putts and fingerprint.stet hashes their paths. survey.tests has the plain version of both.
import cores
import parallel
import ../ball { Ball, Putt }
import ./fingerprint { Hashing }
import ./volley { Volley }

pub data Survey {
  putts: Int = 0,
  steps: Int = 0,
  holed: Int = 0,
  hint: Putt? = none,    // the softest putt that was holed
  fingerprint: u64 = 0,  // a hash of the ball's position and velocity after every step
}

// The aims are `spacing` degrees apart, and the powers that many percent.
pub fn of(lie: Ball, spacing: Int) -> Survey {
  require lie.state is :stopped, spacing >= 1

  grid = Grid { spacing }
  parallel.work_through(
    Agenda.new(grid.volley_count(), batch_count),
    at_once: max(cores.count(), 1),
    next: Agenda.next,
    run: (take job) => job.run(lie, grid),
    finish: Agenda.finish,
  ).survey
}

// Each volley goes through three stages. Any number can be played at once, but the other two stages
// take the volleys one at a time and in order, so the answer doesn't depend on the threads.
type Stage = play | find_starts(u32) | tally(Survey)

// The memory for one volley's stages.
type Batch { volley: Volley = Volley(), hashings: [Hashing; 2] = [Hashing(), Hashing()] }

// Each takes about 0.8 MB. More than this hardly keep four cores any busier.
const batch_count = 8

type Job { number: Size, stage: Stage, batch: Box<Batch> }

// Returns the job with its stage's new value.
fn Job.run(take self, lie: Ball, grid: Grid) -> Job {
  edit batch = @batch.value
  match edit @stage {
    :play => {
      batch.volley.play(lie, grid.putts_of(@number))
      for at, edit hashing in batch.hashings { hashing.prepare(batch.volley.groups[at]) }
    }
    :find_starts(low) => {
      for edit hashing in batch.hashings { hashing.find_starts(edit low) }
    }
    :tally(survey) => survey.add(batch.volley, batch.hashings)
  }

  self
}

type Agenda {
  volley_count: Size,
  spare: List<Box<Batch>>,
  played: List<Job> = [],  // these wait for their starts to be found
  found: List<Job> = [],   // and these to be tallied
  next_to_play: Size = 0,
  next_to_find: Size = 0,
  next_to_tally: Size = 0,
  low: u32 = 0,                // the fingerprint's low half before `next_to_find`
  survey: Survey = Survey {},  // of the volleys before `next_to_tally`
}

fn Agenda.new(volley_count: Size, batches: Size) -> Agenda {
  Agenda { volley_count, spare: List.filled_by(batches, _ => Box.of(Batch {})) }
}

// Finding starts is the longest stage that has to go in order, so it comes first.
fn Agenda.next(edit self) -> Job? {
  if @played.find_where(job => job.number == @next_to_find) is some(at) {
    return Job { ..@played.swap_remove(at), stage: :find_starts(@low) }
  }

  if @found.find_where(job => job.number == @next_to_tally) is some(at) {
    return Job { ..@found.swap_remove(at), stage: :tally(@survey) }
  }

  if @next_to_play == @volley_count { return none }
  job = Job { number: @next_to_play, stage: :play, batch: try @spare.pop() }
  @next_to_play += 1
  job
}

fn Agenda.finish(edit self, take job: Job) {
  match job.stage {
    :play => @played.push(job)
    :find_starts(low) => {
      (@low, @next_to_find) = (low, job.number + 1)
      @found.push(job)
    }
    :tally(survey) => {
      (@survey, @next_to_tally) = (survey, job.number + 1)
      @spare.push(job.batch)
    }
  }
}

// The putts to try, in order of power and then of aim.
data Grid { spacing: Int where it >= 1 }

fn Grid.aim_count(self) -> Int { 360.ceil_div(@spacing) }
fn Grid.putt_count(self) -> Int { @aim_count() * 100.ceil_div(@spacing) }
fn Grid.volley_count(self) -> Int { @putt_count().ceil_div(volley.lanes) }

fn Grid.putts_of(self, volley_number: Int) -> List<Putt> {
  first = volley_number * volley.lanes
  aims = @aim_count()
  List.filled_by(min(volley.lanes, @putt_count() - first), lane => {
    Putt { aim: (first + lane) % aims * @spacing, power: 1 + (first + lane) / aims * @spacing }
  })
}

fn Survey.add(edit self, volley: Volley, hashings: [Hashing; 2]) {
  for at, hashing in hashings { hashing.finish(volley.groups[at], edit @fingerprint) }
  for lane, putt in volley.putts {
    @putts += 1
    @steps += volley.steps(lane)
    if volley.is_holed[lane] {
      @holed += 1
      @hint = @hint else putt
    }
  }
}

Survey is Shown {
  fn text(self) -> Text {
    hint = if @hint is some(putt) { " Try {putt}." } else { "" }
    """
      From here, {@holed} of {@putts} putts drop.{hint}
      They took {@steps} steps, with the fingerprint {@fingerprint.hex(16)}.
      """
  }
}
