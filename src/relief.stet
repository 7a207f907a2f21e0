// How an image's counts rise and fall from pixel to pixel, which is where their step shows.
import ./grid { Grid, Pixel }

pub data Relief { counts: read Grid<F64>, saturation: F64 }

// A saturated count was cut off, so it says nothing of the step. Nor does a masked pixel's NaN.
pub fn Relief.can_show_step(self, count: F64) -> Bool { count < @saturation }

// How far one count is above another, if both can show the step.
pub fn Relief.rise(self, from: F64, to: F64) -> F64? {
  if @can_show_step(from) and @can_show_step(to) { to - from } else { none }
}

// Whether the counts go the same way as `rise` from one pixel to another, and over half as far.
// That's how a mark is followed, so they may be saturated.
pub fn Relief.repeats(self, rise: F64, from: Pixel, to: Pixel) -> Bool {
  @counts.has(from) and @counts.has(to) and (@counts.at(to) - @counts.at(from)) / rise > 0.5
}
