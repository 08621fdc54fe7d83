// Crowds of series get just the pairs that a full comparison finds.
import random
import /checks/plain { Limits }
import ./helpers/audit { Audit }
import ./helpers/crowd { audit_crowd }
import ./helpers/distortion { Distortion }

test "a crowd gets the full comparison's pairs, at any window and threshold" {
  window = each(2, 3, 4, 7, 16, 17, 64, 150)
  var audit = Audit.new(48, window, each(0.05, 0.5, 0.8, 0.95, 0.999))
  audit_crowd(edit audit, window + 20, seed: window, _ => :plain)
  expect audit.starts > 0
}

test "awkward readings get the full comparison's pairs" {
  distortion = each(Distortion.all)
  var audit = Audit.new(24, window: each(5, 24), threshold: 0.8)
  audit_crowd(edit audit, 150, seed: 1, id => if id % 7 == 0 { :plain } else { distortion })
  expect audit.starts > 0
}

test "a large crowd gets the full comparison's pairs" {
  var audit = Audit.new(400, window: 40, threshold: each(0.7, 0.9, 0.99))
  audit_crowd(edit audit, 43, seed: 2, _ => :plain)
  expect audit.starts > 1000
}

// A summary says little of noise, so the screens go by rough samples. Near a threshold of 1, the
// leeway is too small to hide those samples' errors.
test "near copies of a noise get the full comparison's pairs, at a threshold close to 1" {
  shortfall = each(1e-3, 1e-4, 1e-6, 1e-8)
  var audit = Audit.new(24, window: 64, threshold: 1.0 - shortfall), rng = random.new(1)
  for _ in 0..120 {
    noise = rng.normal()
    audit.tick(List.filled_by(24, id => {
      (F64(id) - 11.5) * (noise + shortfall.sqrt() * rng.normal())
    }))
  }

  expect audit.starts > 100
}

test "a crowd with gaps gets the full comparison's pairs, of its filled windows" {
  limits = Limits { longest_gap: each(1, 10), most_filled: each(1, 22) }
  var audit = Audit.new(24, window: 24, threshold: 0.8, limits)
  audit_crowd(edit audit, 150, seed: 3, _ => :gaps)
  expect audit.starts > 0
}

test "a crowd with late readings gets the full comparison's pairs" {
  limits = Limits { longest_gap: each(0, 2), most_filled: each(3, 38), lateness: each(1, 6, 38) }
  var audit = Audit.new(24, window: 40, threshold: 0.9, limits)
  audit_crowd(edit audit, 130, seed: 4, _ => :plain, loss: 0.02)
  expect audit.starts > 0 and audit.late_count > 20
}

test "awkward readings that come late get the full comparison's pairs" {
  distortion = each(Distortion.all)
  limits = Limits { longest_gap: 3, most_filled: 6, lateness: 4 }
  var audit = Audit.new(24, window: 30, threshold: 0.9, limits)
  audit_crowd(
    edit audit,
    100,
    seed: 5,
    id => if id % 7 == 0 { :plain } else { distortion },
    loss: 0.03,
  )
  expect audit.starts > 0 and audit.late_count > 20
}

test "a crowd whose positions are handed over gets the full comparison's pairs" {
  window = each(2, 3, 17, 40)
  var audit = Audit.new(24, window, threshold: each(0.5, 0.95))
  audit_crowd(edit audit, 250, seed: 6, _ => :plain, turnover: 0.4 / F64(window))
  expect audit.cut_short > 10
}

// Some of the readings that are held back turn up after their series has gone.
test "handovers among lost and late readings get the full comparison's pairs" {
  limits = Limits { longest_gap: each(0, 3), most_filled: 6, lateness: each(0, 4, 28) }
  var audit = Audit.new(24, window: 30, threshold: 0.9, limits)
  audit_crowd(edit audit, 130, seed: 7, _ => :plain, loss: 0.02, turnover: 0.02)
  expect audit.cut_short > 0
}
