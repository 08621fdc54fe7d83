// Short summaries of runs of readings, which give a ceiling for the correlation of any two.
//
// With its mean taken off and its length made 1, a run is a unit vector, and a correlation is the
// dot product of two. A summary holds the vector's components along a few perpendicular waves, and
// the length of the rest. The components give their part of a dot product exactly, and the two
// rests can add no more than the product of their lengths.
import math { pi }
import ./peak

// The lowest frequencies, where most metrics do their moving.
pub const wave_count = 16

// Raises every ceiling by this much, which is several times what rounding could lower it by.
pub const slack = 2e-5

// A wave is drawn as this many flat segments, so that a summary takes one addition a reading.
const segment_count = 48

// A segment ends before the reading at `end`, and has each wave's value there.
type Segment { end: Size, heights: [F64; wave_count] }

// Cosines that make half a turn, a whole turn and so on, in `size` readings. The half turns follow
// a trend, which whole turns alone would see as a sawtooth.
pub type Waves { pub readonly size: Size, segments: List<Segment> }
  claim every at, segment in @segments {
    segment.end <= @size and (at == 0 or @segments[at - 1].end <= segment.end)
  }

pub fn Waves.new(size: Size) -> Waves {
  claim result.size == size

  count = min(size, segment_count)
  segments = List.filled_by(count, at => {
    end = (at + 1) * size / count
    height = (2.0 / F64(count * (end - at * size / count))).sqrt()

    // There are only so many perpendicular waves, and the others stay at 0.
    var heights = [0.0; wave_count]
    for k in 0..min(wave_count, count - 1) {
      heights[k] = height * (pi * F64(k + 1) * (F64(at) + 0.5) / F64(count)).cos()
    }

    Segment { end, heights }
  })

  Waves { size, segments }
}

// `peak` is the size of the unit vector's largest reading, and `bulk` is the sum of all their
// sizes. One vector's peak times another's bulk is a ceiling too, and a low one if just one has
// spikes.
pub data Summary { components: [F32; wave_count], rest: F32, peak: F32, bulk: F32 }

// The summary of a constant run, which is correlated with nothing.
pub const blank = Summary { components: [0.0; wave_count], rest: 0.0, peak: 0.0, bulk: 0.0 }

// The bulk of noise or a wave is over 0.8 times the root of its size, and that of one spike is 2.
pub fn Summary.is_spiky(self, size: Size) -> Bool { @bulk < 0.35 * F32(size).sqrt() }

pub simd fn Summary.of(unit: [F64], waves: Waves) -> Summary {
  require unit.size == waves.size

  var amounts = [0.0; wave_count], start: Size = 0
  for segment in waves.segments {
    total = math.sum(unit[start..segment.end])
    for k in 0..wave_count { amounts[k] += total * segment.heights[k] }
    start = segment.end
  }

  var components = [F32(0); wave_count], covered = 0.0
  for k in 0..wave_count { components[k] = F32(amounts[k]) }
  for amount in amounts { covered += amount * amount }
  Summary {
    components,
    rest: F32((1.0 + slack - covered).sqrt()),
    peak: F32(peak.of(unit)),
    bulk: F32(math.sum_of(unit, x => x.abs())),
  }
}

// Takes the summarized waves off a unit vector, which leaves the rest.
pub simd fn Summary.take_off(self, edit unit: [F64], waves: Waves) {
  require unit.size == waves.size

  var start: Size = 0
  for segment in waves.segments {
    var level = 0.0
    for k in 0..wave_count { level += F64(@components[k]) * segment.heights[k] }
    for edit component in unit[start..segment.end] { component -= level }
    start = segment.end
  }
}
