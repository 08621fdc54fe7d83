// Short summaries of windows, which give a ceiling for the correlation of any two.
//
// With its mean taken off and its length made 1, a window is a unit vector, and a correlation is
// the dot product of two. A summary holds the vector's components along a few perpendicular waves,
// and the length of the rest. The components give their part of a dot product exactly, and the two
// rests can add no more than the product of their lengths.
import math { tau }
import ./streak { Window }

// A cosine and a sine for each of the lowest frequencies, where most metrics do their moving.
pub const wave_count = 16

// Raises every ceiling by this much, which is several times what rounding could lower it by.
pub const slack = 2e-5

// One number for each wave.
pub type Spectrum = [F64; wave_count]

// Returns the waves' values at each slot of a ring. The waves are fixed to the slots, and not to
// the start of the window, so a new reading changes just one term of each component. That shifts
// the phase of every series alike, which no dot product can see.
pub fn waves(window: Window) -> List<Spectrum> {
  claim result.size == window

  // From half the window's size on, frequencies aren't perpendicular pairs, so those stay at 0.
  frequencies = min(wave_count / 2, (window - 1) / 2)
  height = (2.0 / F64(window)).sqrt()
  List.filled_by(window, slot => {
    var values: Spectrum = [0.0; wave_count]
    for k in 0..frequencies {
      angle = tau * F64((k + 1) * slot % window) / F64(window)
      values[2 * k] = height * angle.cos()
      values[2 * k + 1] = height * angle.sin()
    }

    values
  })
}

pub data Summary { components: [F32; wave_count], rest: F32 }

// `spread` is the squared length of the window whose spectrum this is, with its mean taken off.
pub fn Summary.of(spectrum: Spectrum, spread: F64) -> Summary {
  shrink = 1.0 / spread.sqrt()
  var components = [F32(0); wave_count], covered = 0.0
  for k, amount in spectrum {
    component = amount * shrink
    components[k] = F32(component)
    covered += component * component
  }

  Summary { components, rest: F32((1.0 + slack - covered).sqrt()) }
}
