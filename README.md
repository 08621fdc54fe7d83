# lockstep
A Stet package that finds strongly correlated pairs among thousands of live series, without comparing every pair. You give it one reading of each series at each tick. It reports the pairs that start or stop moving together or in opposition, and how long each bond has lasted.

Add it to your program with `stet add DIR local/lockstep`, where DIR is this folder.

```stet
import local/lockstep { Watcher }

fn main() {
  var watcher = Watcher.new(series_count: 3, window: 3, threshold: 0.9)
  ticks = [[1.0, 9.0, 5.0], [2.0, 8.0, 5.0], [3.0, 7.0, 5.0], [4.0, 6.0, 5.0], [5.0, 7.0, 5.0]]
  for readings in ticks {
    report = watcher.tick(readings)
    for event in report.events {
      Console.print(match event {
        :started(bond) => "{bond.pair.first} and {bond.pair.second} are {bond.direction}"
        :stopped(bond) => "that lasted {bond.ticks} ticks, and {report.constant} are constant"
      })
    }
  }
}
```
```text
0 and 1 are opposed
that lasted 2 ticks, and [2] are constant
```

demo/main.stet is a longer example. Build it with `stet build demo/main.stet -o tmp/demo`.

## The calls
| Call | What it does |
|-|-|
| `Watcher.new(series_count, window, threshold)` | Fails with `BadSetting` if the count is negative, the window is under 2 ticks, or the threshold isn't above 0 and at most 1. |
| `watcher.tick(readings)` | Takes an `F64` for each series, and returns a `Report`. It fails with `WrongReadingCount` if there are too many or too few. |
| `watcher.bonds()` | Returns the bonds that held at the latest tick, in order of pair. |

- A series is known by its position in `readings`. Pass `lockstep.missing` for a reading that didn't arrive. Any NaN or infinity counts as missing.
- A pair is bonded while Pearson's correlation of its last `window` readings is at least `threshold` (`:together`), or at most `-threshold` (`:opposed`). Within 1e-9 of the threshold, rounding may decide.
- A `Bond` has a `pair`, a `direction`, its latest `correlation`, and the number of `ticks` in a row at which it has held.
- A `Report` has `events`, each `:started(bond)` or `:stopped(bond)`, in order of pair. A stop has the bond as it last held. A pair that changes direction stops and then starts in one tick.
- A `Report` also lists the series that can't be paired at that tick. One is `incomplete` if its window hasn't filled or has a missing reading, and otherwise `constant` if its readings there are all equal.

## How it works
1. Each series keeps sliding sums for its eight lowest frequencies, and adds them up afresh before rounding errors can matter, as after a spike (sums.stet).
2. Normalized, those sums give a ceiling for any pair's correlation (summary.stet).
3. The summaries go on a grid, by their two largest components, and only neighbors' ceilings are worked out (grid.stet). Noisy series, whose summaries look alike, get a second ceiling from a part of their window (glimpse.stet).
4. The pairs that remain are compared in full (search.stet), and then with the last tick's bonds (ledger.stet).

## Speed
These are milliseconds a tick, on one core of an AMD EPYC with AVX-512. To measure your own, build with `stet build bench/main.stet -o tmp/bench`, and run `tmp/bench 5000 256 0.9`.

| Series | Window | Threshold | Random walks | Noisy cycles | Pure noise |
|-:|-:|-:|-:|-:|-:|
| 1,000 | 256 | 0.9 | 1.4 | 1.2 | 4 |
| 5,000 | 256 | 0.9 | 31 | 30 | 117 |
| 5,000 | 256 | 0.95 | 6 | 16 | 80 |
| 5,000 | 3,600 | 0.95 | 34 | 181 | 451 |
| 20,000 | 256 | 0.95 | 109 | 403 | 1,551 |

Comparing every pair with vector code took 360 ms for the second row. The time still grows with the square of the number of series, and each bond is compared in full at each tick, so a low threshold that bonds millions of pairs saves nothing. A watcher allocates `8 * window * (series_count + 16)` bytes at the start, and needs more for each bond.

## What's proved
These hold for every call that returns.
- Over a watcher's whole life, each pair's events go start, stop, start, stop. `bonds()` has just the pairs whose last event is a start.
- In `bonds()`, a bond's `ticks` is one more than at the tick before, or 1 if it's new or has changed direction.
- A series is listed as constant or incomplete exactly when its last `window` readings make it so, and is then in no bond.
- Just the settings and ticks described above are refused, and a refused tick changes nothing.

That the search finds no pair twice is checked on every tick. Indexes and sums that aren't proved safe are checked at run time too.

## What's only tested
- That the bonds are the pairs that a full comparison finds, with the right direction and correlation. The tests compare the two at every tick, on walks, cycles and noise, with spikes, gaps, large offsets, and the largest and smallest floats. test/at_scale.stet compares them at the end of runs with 5,000 series, a window of 86,400, and 100,000 ticks.
- That an event holds the right direction, correlation and length.
