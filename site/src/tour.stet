// For someone who only watches, the page moves on to the next slide once nothing more is happening.
import ./specimens { Slide }
import ./world { steps_a_second }

const longest_lull = 50 * steps_a_second

// There's no `slide` once the student has pressed on the dish, so their work is never taken away.
// `veil` runs from 0.0 to 1.0 as the picture fades out.
pub data Tour { slide: Slide? = none, last_event: Int = 0, veil: F32 = 0 }

pub fn Tour.begin(edit self, slide: Slide?) { (@slide, @last_event) = (slide, 0) }

// Notes that something happened at this step of the world's.
pub fn Tour.hold_on(edit self, step: Int) { @last_event = max(@last_event, step) }

// Returns the next slide when it's time for it.
pub fn Tour.step(edit self, now: Int) -> Slide? {
  is_over = @slide is not none and now - @last_event > longest_lull
  @veil = (@veil + (if is_over { 0.02 } else { -0.02 })).clamp(0, 1)
  if not is_over or @veil < 1 { return none }
  Slide.all[(Int(try @slide) + 1) % Slide.all.size]
}
