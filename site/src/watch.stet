// Measures how much MinD each part of the lining sees over time, and decides where the cell
// divides.
import ./cuts { Cut }
import ./patch { Patch }
import ./shape { Link }

// These count readings. One slosh there and back takes about 55.
const memory = 200
pub const warm_up = 130
pub const patience = 90

// A cut is a clear low if its average is under this share of the whole lining's.
pub const clear_percent = 80

// `low_for` is how many readings in a row have found the cut to be a clear low.
pub data Candidate { cut: Cut, average: Int = 0, low_for: Size = 0 }

// `exposure` is like a long photograph. Each reading adds every patch's attached MinD, and fades
// what was there a little, so that a cell whose waves have changed isn't held to its past.
pub type Watch {
  pub readonly candidates: List<Candidate>,
  pub readonly exposure: List<Size>,
  pub readonly overall: Int = 0,
  pub readonly readings: Size = 0,
}
  claim @overall == mean_of(@exposure)
  claim every candidate in @candidates {
    every link in candidate.cut.severed { max(link.a, link.b) < @exposure.size }
  }
  claim every candidate in @candidates {
    candidate.average == mean_along(candidate.cut, @exposure)
      and (candidate.low_for == 0 or is_clear(candidate.average, @overall))
      and (candidate.low_for == 0 or candidate.low_for + 130 <= @readings)
  }

pub fn Watch.new(cuts: [Cut], patch_count: Size) -> Watch {
  claim result.readings == 0 and result.cuts() == cuts
  claim result.exposure.size == patch_count and (every seen in result.exposure { seen == 0 })

  exposure = List.filled(patch_count, Size(0))
  Watch {
    candidates: cuts.map(cut => Candidate { cut, average: average_along(cut, exposure) }),
    overall: average_of(exposure),
    exposure,
  }
}

pub spec fn Watch.cuts(self) -> [Cut] { @candidates.map(candidate => candidate.cut) }

// What the claims mean by an average: that of the whole lining, and that of the patches on both
// sides of a wall. Both are rounded down.
pub spec fn mean_of(exposure: [Size]) -> Int { exposure.sum() / max(exposure.size, 1) }

pub spec fn mean_along(cut: Cut, exposure: [Size]) -> Int {
  cut.severed.sum(link => beside(link, exposure)) / max(2 * cut.severed.size, 1)
}

spec fn beside(link: Link, exposure: [Size]) -> Int {
  if max(link.a, link.b) < exposure.size { exposure[link.a] + exposure[link.b] } else { 0 }
}

fn average_of(exposure: [Size]) -> Int { exposure.sum() / max(exposure.size, 1) }

fn average_along(cut: Cut, exposure: [Size]) -> Int {
  claim result == mean_along(cut, exposure)
  claim every link in cut.severed { max(link.a, link.b) < exposure.size }

  cut.severed.sum(link => exposure[link.a] + exposure[link.b]) / max(2 * cut.severed.size, 1)
}

// The claims in this file spell out README.md's numbers, so that they notice a change to a
// constant.
pub fn is_clear(average: Int, overall: Int) -> Bool {
  claim result == (average * 100 < overall * 80)

  average * 100 < overall * clear_percent
}

// Whether this watch is `before` after one more reading of these patches.
pub spec fn Watch.is_read_from(self, before: Watch, patches: [Patch]) -> Bool {
  // Each patch forgets a 200th of what it has seen, and adds the MinD that's attached to it now.
  is_exposed = @exposure.size == before.exposure.size <= patches.size
    and every at, seen in before.exposure {
      @exposure[at] == seen - seen / 200 + patches[at].stuck + patches[at].pairs
    }

  // After the warm-up, each clear low has held for one more reading, and any other cut starts over.
  is_counted = @candidates.size == before.candidates.size and every at, now in @candidates {
    counts = @readings > 130 and is_clear(now.average, @overall)
    now.low_for == (if counts { before.candidates[at].low_for + 1 } else { 0 })
  }

  @readings == before.readings + 1 and @cuts() == before.cuts() and is_exposed and is_counted
}

pub fn Watch.read(edit self, patches: [Patch]) {
  claim @is_read_from(old self, patches)

  // A patch that always has less MinD than another never comes to look more visited.
  claim every a, less in old @exposure {
    every b, more in old @exposure {
      if less <= more and patches[a].attached(:min_d) <= patches[b].attached(:min_d) {
        @exposure[a] <= @exposure[b]
      }
    }
  }

  for at, edit seen in @exposure { seen += patches[at].attached(:min_d) - seen / memory }

  @overall = average_of(@exposure)
  @readings += 1
  for edit candidate in @candidates {
    candidate.average = average_along(candidate.cut, @exposure)
    is_low = @readings > warm_up and is_clear(candidate.average, @overall)
    candidate.low_for = if is_low { candidate.low_for + 1 } else { 0 }
  }
}

// The least visited candidate so far, or the first of them if there's a tie.
pub fn Watch.lowest(self) -> read Candidate? { @candidates.min_by(candidate => candidate.average) }

// Where the cell should divide, or none if it has to wait. It never settles for the second lowest,
// even if that one has been clear for longer.
pub fn Watch.verdict(self) -> Cut? {
  claim if result is some(cut) {
    average = mean_along(cut, @exposure)
    (every other in @candidates { average <= mean_along(other.cut, @exposure) })
      and average * 100 < mean_of(@exposure) * 80
      and (any chosen in @candidates { chosen.cut == cut and chosen.low_for >= 90 })
      and @readings >= 130 + 90
  }

  // It only waits for a reason, and a tie goes to the first.
  claim every at, low in @candidates {
    if @is_first_lowest(at) {
      result == (if low.low_for >= 90 { some(low.cut) } else { none })
    }
  }

  claim if result is none and not @candidates.is_empty() {
    any low in @candidates {
      low.low_for < 90 and (every other in @candidates { low.average <= other.average })
    }
  }

  lowest = try @lowest()
  if lowest.low_for >= patience { lowest.cut } else { none }
}

pub spec fn Watch.is_first_lowest(self, at: Int) -> Bool {
  low = @candidates.get(at) else return false
  every k, other in @candidates {
    if k < at { low.average < other.average } else { low.average <= other.average }
  }
}

// A cell is never walled off on no evidence: not if it's empty, nor if its lining is visited
// evenly.
pub proof fn an_even_lining_never_divides(watch: Watch, level: Size) {
  require every seen in watch.exposure { seen == level }

  claim watch.verdict() is none

  // Every cut averages `level`, so none is below the whole lining.
  prove watch.overall <= level
}
