// What the user chose for the whole run.

// The times are in steps.
pub data Settings {
  jobs: Int where it > 0,
  trials: Size,
  prompt: Size,
  idle: Size where it > 1,
  patience: Size,  // how long the service may take to start, or to settle
  resubmit: Bool = false,
  stages: List<Text> = [],  // the names of those to try, or none for all of them
}

pub spec fn Settings.chooses(self, name: Str) -> Bool { @stages.is_empty() or @stages.has(name) }

// The stages are tried in turns, one for each name, or else all in one.
pub fn Settings.turns(self) -> Size { max(@stages.size, 1) }

// Returns none if the stages with this name weren't chosen.
pub fn Settings.turn_of(self, name: Str) -> Size? {
  claim (result is not none) == @chooses(name)

  // A name that's given again keeps its first place.
  claim if result is some(turn) {
    if @stages.is_empty() {
      turn == 0
    } else {
      @stages[turn] == name and not @stages[..turn].has(name)
    }
  }

  if @stages.is_empty() { 0 } else { @stages.find(name) }
}

// How long the service has to be quiet to count as settled.
pub fn Settings.quiet(self) -> Size { @idle / 2 }
