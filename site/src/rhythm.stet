// A cell's pulse: what's attached at one of its tips, over the last few beats.
import ./figure
import ./patch { Patch }
import ./shape { Spot }

pub const steps_a_sample = 5
pub const most_samples = 180

// A smaller swing than this, in molecules, is only noise.
const faintest_beat = 120

// These were grown in the last second. Little has stuck to them yet, which would pass for a beat.
const newest_patches = 20

pub data Sample { min_d: Int, min_e: Int }

// `tip` is the patch that's listened to. The newest sample is last. `heard_with_both` counts the
// samples since the cell got both proteins, before which it couldn't have beaten.
pub data Rhythm { tip: Int, samples: List<Sample> = [], heard_with_both: Size = 0 }

// Waves swing the most at a cell's far ends.
pub fn Rhythm.new(spots: [Spot]) -> Rhythm { Rhythm { tip: farthest_of(spots, spots) } }

// Moves to the tip of the same end, which a growing cell would otherwise leave in its middle.
pub fn Rhythm.follow_tip(edit self, spots: [Spot]) {
  middle = figure.middle_of(spots)
  outward = figure.point_of(spots[@tip]) - middle
  settled = spots[..spots.size - newest_patches]
  @tip =
    farthest_of(spots, settled.filter(spot => (figure.point_of(spot) - middle).dot(outward) > 0))
}

// The position in `spots` of the choice that's farthest from their middle.
fn farthest_of(spots: [Spot], choices: [Spot]) -> Int {
  middle = figure.middle_of(spots)
  farthest = choices.max_by(spot => (figure.point_of(spot) - middle).length())
  spots.find_where(spot => spot == farthest) else 0
}

pub fn Rhythm.listen(edit self, patches: [Patch], has_both_proteins: Bool) {
  if has_both_proteins { @heard_with_both += 1 }
  patch = patches[@tip]
  @samples.push(Sample { min_d: patch.attached(:min_d), min_e: patch.attached(:min_e) })
  if @samples.size > most_samples { _ = @samples.remove(0) }
}

// The number of steps from one beat to the next, or none if it hasn't beaten twice lately.
pub fn Rhythm.period(self) -> Int? {
  beats = @beats()
  if beats.size < 2 { return none }
  (beats[beats.size - 1] - beats[0]) * steps_a_sample / (beats.size - 1)
}

// A beat is a rise from the lowest third of the swing to its upper half, so a wobble isn't one.
fn Rhythm.beats(self) -> List<Int> {
  levels = @samples.map(sample => sample.min_d)
  low = levels.min() else 0
  swing = (levels.max() else 0) - low
  if swing < faintest_beat { return [] }

  var beats = List<Int>(), has_fallen = false
  for at, level in levels {
    if level < low + swing / 3 { has_fallen = true }
    if has_fallen and level > low + swing / 2 {
      beats.push(at)
      has_fallen = false
    }
  }

  beats
}
