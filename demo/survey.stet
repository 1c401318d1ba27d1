// Tries many putts from one spot. It gives the player a hint, and it's also the benchmark and the
// check that two machines agree on every path.
import ./ball { Ball, Putt }
import ./fingerprint { Hashing }
import ./volley { Volley }

pub data Survey {
  putts: Int = 0,
  steps: Int = 0,
  holed: Int = 0,
  hint: Putt? = none,    // the softest putt that was holed
  fingerprint: u64 = 0,  // a hash of the ball's position and velocity after every step
}

// The aims are `spacing` degrees apart, and the powers that many percent.
pub fn of(lie: Ball, spacing: Int) -> Survey {
  require lie.state is :stopped, spacing >= 1

  grid = Grid { spacing }
  var survey = Survey {}, volley = Volley(), hashings = [Hashing(), Hashing()], low = u32(0)
  for number in 0..grid.volley_count() {
    volley.play(lie, grid.putts_of(number))
    for at, edit hashing in hashings {
      hashing.prepare(volley.groups[at])
      hashing.find_starts(edit low)
    }

    survey.add(volley, hashings)
  }

  survey
}

// The putts to try, in order of power and then of aim.
data Grid { spacing: Int where it >= 1 }

fn Grid.aim_count(self) -> Int { 360.ceil_div(@spacing) }
fn Grid.putt_count(self) -> Int { @aim_count() * 100.ceil_div(@spacing) }
fn Grid.volley_count(self) -> Int { @putt_count().ceil_div(volley.lanes) }

fn Grid.putts_of(self, volley_number: Int) -> List<Putt> {
  first = volley_number * volley.lanes
  aims = @aim_count()
  List.filled_by(min(volley.lanes, @putt_count() - first), lane => {
    Putt { aim: (first + lane) % aims * @spacing, power: 1 + (first + lane) / aims * @spacing }
  })
}

fn Survey.add(edit self, volley: Volley, hashings: [Hashing; 2]) {
  for at, hashing in hashings { hashing.finish(volley.groups[at], edit @fingerprint) }
  for lane, putt in volley.putts {
    @putts += 1
    @steps += volley.steps(lane)
    if volley.is_holed[lane] {
      @holed += 1
      @hint = @hint else putt
    }
  }
}

Survey is Shown {
  fn text(self) -> Text {
    hint = if @hint is some(putt) { " Try {putt}." } else { "" }
    """
      From here, {@holed} of {@putts} putts drop.{hint}
      They took {@steps} steps, with the fingerprint {@fingerprint.hex(16)}.
      """
  }
}
