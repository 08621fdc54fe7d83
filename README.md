# lockstep
lockstep is a Stet package that finds strongly correlated pairs among thousands of live series, such as a fleet's metrics, without comparing every pair. You give it one reading of each series at each tick. It tells you which pairs have started or stopped moving together or in opposition, and for how long each such *bond* has lasted.

The rules for its reports are [proved](#whats-proved). That it finds the right pairs is [only tested](#whats-only-tested), against a comparison of every pair.

## Finding pairs
Add the package to your program with `stet add DIR local/lockstep`, where DIR is this folder. Then make a `Watcher`, with the number of series, the number of ticks in the *window* that's compared, and the correlation that counts as a bond. Give it each tick's readings, and read the events that it returns. You can run this example as your src/main.stet, with `stet run`.

```stet
import local/lockstep { Watcher }

fn main() {
  var watcher = Watcher.new(series_count: 3, window: 3, threshold: 0.9)
  ticks = [[1.0, 9.0, 5.0], [2.0, 8.0, 5.0], [3.0, 7.0, 5.0], [4.0, 6.0, 5.0], [5.0, 7.0, 5.0]]
  for readings in ticks {
    report = watcher.tick(readings)
    for event in report.events {
      Console.print(match event {
        :started(bond) => "{bond.pair.first} and {bond.pair.second} are {bond.direction}"
        :stopped(bond) => "that lasted {bond.ticks} ticks, and {report.constant} are constant"
      })
    }
  }
}
```
```text
0 and 1 are opposed
that lasted 2 ticks, and [2] are constant
```

Series 0 rises while series 1 falls, so they're bonded from when the window fills until series 1 turns. Series 2 never moves, so it's listed as constant and isn't paired. There's a longer example in this folder, which `stet run demo/main.stet` runs.

`stet add` takes a few seconds. It counts some guards as unproved, since it skips the proofs that rule them out. Your first `stet release` makes those proofs, and so takes two or three minutes longer.

## The calls
| Call | What it does |
|-|-|
| `Watcher.new(series_count, window, threshold)` | It makes a watcher, and also takes the limits `longest_gap`, `most_filled` and `lateness`, which are 0 unless you set them. It fails with `BadSetting` if the count is negative, the window is under 2 ticks, either is over 2³¹, the threshold isn't above 0 and at most 1, or a limit isn't from 0 to the window less 2. |
| `watcher.tick(readings)` | It takes an `F64` for each series, and returns a `Report`. It fails with `WrongReadingCount` if there are too many or too few. |
| `watcher.bonds()` | It returns the bonds that held at the latest tick, in order of pair, but for those that a handover has stopped since. |
| `watcher.give_late(series, ticks_back, reading)` | It takes a reading for an earlier tick, where 1 is the latest. It fails with `BadLateReading`, as below. |
| `watcher.hand_over(series)` | It gives a position to a new series from the next tick on, and returns a `:stopped` event for each of the old one's bonds. It fails with `NoSuchSeries` if there's no such series. |
| `watcher.hand_over_many(series)` | It hands over each position in a list, in about the time that one takes, and returns all the stops, once each and in order of pair. The list may be empty or have repeats. If any position doesn't exist, it fails with `NoSuchSeries`, and none is handed over. |

- A series is known by its position in `readings`, and the number of series is fixed. Pass `lockstep.missing` for a reading that didn't arrive, or for a series that hasn't begun or has ended. Any NaN or infinity counts as missing.
- A pair is bonded while Pearson's correlation of its last `window` readings, as they're filled, is at least `threshold` (`:together`), or at most `-threshold` (`:opposed`). Within 1e-9 of the threshold, rounding may decide.
- A `Bond` has a `pair`, a `direction`, its latest `correlation`, and the number of `ticks` in a row at which it has held.
- A `Report` has `events`, each `:started(bond)` or `:stopped(bond)`, in order of pair. A stop has the bond as it last held. A pair that changes direction stops and then starts in one tick.
- A `Report` also lists the series that can't be paired at that tick. One is `incomplete` if it has had fewer ticks than the window, if a reading there stays missing, or if more than `most_filled` there are filled. Otherwise it's `constant` if its real readings there are all equal.
- A `Report`'s `filled` has each `series` that isn't incomplete and has filled readings in its window, with their `count`. All three lists are whole at each tick, and in ascending order.

## Lost and late readings
With no limits set, one lost reading keeps a series out for a whole window. The limits let it stay in.

```stet
import local/lockstep { Watcher }

fn main() {
  var watcher =
    Watcher.new(2, window: 5, threshold: 0.9, longest_gap: 1, most_filled: 1, lateness: 2)
  for x in [1.0, 2.0, 3.0, 4.0, 5.0] { _ = watcher.tick([x, x]) }

  // Series 1's reading is lost, so it's filled with 5, which misses the spike.
  report = watcher.tick([20.0, lockstep.missing])
  for one in report.filled { Console.print("series {one.series} has {one.count} filled") }
  Console.print("bonds: {watcher.bonds().size}")

  watcher.give_late(series: 1, ticks_back: 1, reading: 20.0) catch reason {
    Log.line("a late reading was refused: {reason}")
  }

  _ = watcher.tick([7.0, 7.0])
  Console.print("bonds: {watcher.bonds().size}")
}
```
```text
series 1 has 1 filled
bonds: 0
bonds: 1
```

**Filling.** A reading is *real* if it isn't missing. A missing one is *filled* with its series' last real reading before it, if that came at most `longest_gap` ticks earlier, even from outside the window. Otherwise it stays missing. Set `most_filled` too, since at 0 any fill makes a series incomplete.

**Filling can mislead,** as a fill is a guess that the series stood still.
- It can hide a bond. A spike or a turn in the gap is missed, as above, and fills weaken the correlations of a noisy or fast series.
- It can make one up. Series that lose the same ticks, as when they share a host, stand still and then jump together. If each had an outlier just before the gap, that's repeated through it.
- A series that has ended can keep its bonds for up to `longest_gap` more ticks.

So keep both limits small beside the window, and look in `filled` before you trust a bond.

**Late readings.** Between ticks you can give many, in any order. From the next tick on, all is as if they had come on time, including the fills after them. The past isn't rewritten: nothing is reported, and the bonds stay as they are until that tick. A bond that had stopped then starts anew, and one that still holds goes on. A refusal changes nothing, and is for the first of these reasons that applies.

| `BadLateReading` | When |
|-|-|
| `:no_such_series` | There's no such series. |
| `:out_of_reach` | It's under 1 tick back, more than `lateness` back, or before the series' first tick. |
| `:missing` | The reading is itself missing. |
| `:already_given` | The series has a real reading for that tick, whether on time or late. |

## Handing a position over
When a host is replaced, hand its positions over before the first tick that has the new host's readings. Otherwise the old and the new are taken for one series, and the jump in level looks like shared movement.

```stet
import local/lockstep { Watcher }

fn main() {
  var watcher = Watcher.new(2, window: 3, threshold: 0.9)
  for x in [1.0, 2.0, 3.0, 4.0] { _ = watcher.tick([x, x]) }

  // These stops are the old series', and no tick reports them again.
  for event in watcher.hand_over(series: 1) {
    if event is :stopped(bond) { Console.print("a bond stopped after {bond.ticks} ticks") }
  }

  for x in [5.0, 6.0, 7.0] {
    report = watcher.tick([x, 100.0 + x])
    Console.print("incomplete: {report.incomplete}, bonds: {watcher.bonds().size}")
  }
}
```
```text
a bond stopped after 2 ticks
incomplete: [1], bonds: 0
incomplete: [1], bonds: 0
incomplete: [], bonds: 1
```

- The old series is forgotten, with its fills and late readings, and its bonds are gone from `bonds()` at once.
- **If you follow events, follow the ones that a handover returns too,** or you'll miss those stops. They're in order of pair, and each has its bond as `bonds()` last had it.
- The new series begins like one in a new watcher. It's incomplete until it has had a window of ticks, nothing is filled from the old one, and a late reading can't reach back before its first tick.
- Other pairs' bonds go on, with their lengths. Among many series, their later correlations may round differently in the last bits, as they may when any other series' readings change.
- You can hand over any positions between two ticks, or before the first. For more than a few, use `hand_over_many`, since each call goes through all the bonds. Twice with no tick between is the same as once, so the second call returns no stops. A refused tick doesn't undo a handover, and a refused handover changes nothing.

## What's proved
The proofs cover how bonds are reported, which series may be paired, and which readings are kept. **That the right pairs are bonded, with their true correlations, is only tested.** A watcher that missed a bond, made one up or stopped one early could still meet every rule below.

These hold for any settings and readings, however long a watcher runs. The claims are on `Watcher` and its methods in lockstep.stet, unless another file is named.
- Each pair's events go start, stop, start, stop, counting the stops that handovers return. `bonds()` has just the pairs whose last event is a start, in order of pair, and none twice.
- A tick's events are in order of pair. It reports a stop for just the bonds that ended, each as `bonds()` had it before the tick. It reports a start for just the new ones, each as `bonds()` has it now.
- A bond's `ticks` is one more than at the tick before, or 1 if it's new or has changed direction.
- A bond's reported `correlation` has the sign of its direction. Its size is at most 1, and at least the threshold less 2e-10.
- A series is listed as constant or incomplete exactly when its readings and the limits make it so, and is then in no bond. Just the right series are listed as filled, with the right counts. The three lists are in ascending order.
- No bonded series has more than `most_filled` missing readings in its window, or one that's more than `longest_gap` ticks after a real one. Two of its real readings there differ.
- The readings that are kept for a series' window are the ones that you gave, with their fills, back to the last that stays missing (intake.stet, series.stet). A zero may lose its sign.
- A late reading that's accepted takes the place of just that missing one, and leaves the bonds as they are. From the next tick on, the kept readings, the fills and the three lists are as if it had come on time.
- A handover, of one position or many, takes just their bonds out of `bonds()`. It returns those stops once each and in order of pair, with the bonds as they were. It leaves the other bonds, and the other series' readings, as they are.
- After a handover, just the new series' own readings decide how it's filled and listed, and how far back a late reading can reach.
- The threshold and the limits stay as they were set.
- Just the settings, ticks, late readings and handovers described above are refused, and a late reading is refused for the first reason that applies. A refused tick, late reading or handover changes nothing.
- No index is out of range, no integer overflows apart from the counters below, and every loop ends (proved.stet, samples.stet).

**Where the proofs stop.** Correlations, and the search for pairs, rest on floating-point error bounds that aren't proved. The list of bonds is proved to take in every pair that it's given, and to keep one while its running correlation reaches the threshold (ledger.stet, merge.stet). That it's given the right pairs and numbers is only tested. Nothing is proved about time or memory. The package has no call of `panic`, but no proof would refuse a new one. The proofs take Stet's own libraries as right, and take a parallel loop to give the results of a plain one.

**Checked at run time.** Seven counters, such as a bond's `ticks`, keep an overflow check, which would take 2⁶³ steps to fail. A watcher that doesn't fit in memory still stops the program.

## What's only tested
- **The bonds are the pairs that a full comparison finds,** with the right direction and correlation. The tests compare the two at every tick, on walks, cycles and noise, with spikes, gaps, series that die away, large offsets, and the largest and smallest floats, at thresholds from 0.05 to nearly 1. test/every_tick.sh does so for an optimized build, over longer runs. test/at_scale.stet compares them at the end of runs with 5,000 series, a window of 86,400, and 100,000 ticks, and test/fleet.sh checks a tally of each fleet's reports.
- **That's so with lost and late readings too.** The tests and test/every_tick.sh compare the two on filled windows, with single losses and long outages, and readings that come in any order, up to the window less 2 ticks late.
- **It's also so after a handover.** No old reading counts toward the new series' correlations, and other pairs go on as they would have. tests/handover.tests expects their correlations within 1e-12 of those in a watcher that never hands over.
- **A correlation is as accurate over a long window as over a short one.** test/long_windows.stet expects it within 1e-11 of the exact one, at windows of up to three million ticks, and after it has been carried for five weeks of ticks. Over a window of more than 1,024 ticks, that rests on rounding errors canceling by chance, which a little noise sees to (dither.stet).
- **A perfect bond doesn't stop at a threshold of 1.** tests/perfect_bonds.tests expects it within 2e-11 of 1, through jumps and spikes.
- **The answers don't depend on the number of cores.** test/cores.sh compares a digest of every report and bond, to the last bit, on 1, 2, 3, 4 and 8 cores, as far as the machine has them.
- **Dying series, long windows, small counts and a whole fleet's handover keep pace.** The scripts test/pace_*.sh time each against a rival load, and allow at least twice the usual ratio.

## What it costs
A tick's work is shared among up to eight cores, and grows with the number of bonds. About eight ticks a window also have a *survey* for new pairs, whose time grows with the square of the number of series. A short window or a low threshold means more surveys, and a window under 17 ticks has one at every tick. The threshold here is 0.9 unless it's given.

A watcher takes up to 10 bytes for each reading in its windows, and less where a series is flat, or has gaps and no lateness. It also takes about 1 KB for each series, and 100 bytes for each pair that's bonded or nearly so. A filled reading takes up to 16 bytes more. A lateness doubles that, and adds up to 16 bytes a series for each of its ticks.

These times are from four cores of an AMD EPYC with AVX-512, and one core takes up to three times as long. To time a made-up fleet yourself, run `stet build bench/fleet/main.stet -o tmp/fleet`, and then `tmp/fleet 5000 360 0.9 2000`.

| Series | Window | Ticks | Bonds at the end | Time | A survey | Peak memory |
|-:|-:|-:|-:|-:|-:|-:|
| 5,000 | 360 | 2,000 | 63,954 | 0.67 s | 5 ms | 40 MB |
| 20,000 | 360 | 460 | 954,725 | 0.61 s | | 196 MB |
| 5,000 | 3,600 | 4,200 | 23,589 | 0.22 s | 15 ms | 154 MB |

For the mean milliseconds a tick on other kinds of series, run `stet build bench/main.stet -o tmp/bench`, and then `tmp/bench 5000 256 0.9`.

| Series | Window | Threshold | Random walks | Noisy cycles | Pure noise |
|-:|-:|-:|-:|-:|-:|
| 1,000 | 256 | 0.9 | 0.15 | 0.10 | 0.04 |
| 5,000 | 256 | 0.9 | 1.3 | 0.63 | 0.26 |
| 5,000 | 256 | 0.95 | 0.49 | 0.33 | 0.22 |
| 5,000 | 3,600 | 0.95 | 0.40 | 0.16 | 0.11 |
| 20,000 | 256 | 0.95 | 4.0 | 1.3 | 1.8 |

**A fill costs little, but a late reading has its series' window read again.** The first fleet's tick takes 0.42 ms, or 0.49 ms if 1% of its readings are lost, or 1.1 ms if those come a tick late. To time that, add the share lost and the three limits to its command, as in `0.01 5 36 1`. At a window of 3,600, the last two take 0.4 ms and 4 ms.

The remaining times are from four cores of an Intel Xeon, which is about half as fast.
- **Series that are always late slow every tick,** and once over an eighth are late, each tick has a survey. With 15% of 5,000 series late at a window of 3,600, a tick takes 66 ms, and not 0.2 ms.
- **A long window has longer surveys, but about the same mean tick.** At a window of 604,800 as at 3,600, 100,000 ticks take about 1.4 s for 400 series of noise, and 4 s for 400 walks or 200 bonded counters. The longest tick there takes up to 1.3 s. Pairs that are just short of the threshold cost twice as much there, and rare spikes three times as much.
- **A spike that all the series have within a few ticks makes for a long tick.** With 4,000 series of noise at a window of 3,600, each with a spike of 1,000 within the same 40 ticks, the longest took 0.6 s.
- **Series that are dying away cost by the square of their number,** hardly depending on the window or the other series. At a window of 86,400, 12,000 ticks of 1,000 load averages take 0.3 s, or 2.1 s if 135 are dying, or 11 s if 500 are. A low threshold costs more: the 135 take 7.2 s against 1.2 s at 0.5, and 5.3 ms a tick against 1.5 ms at 0.2. If they sink into faint noise they take up to 5.6 s, which grows to a minute at a window of 604,800. They need memory too: 3,000 of them among 30,000 took another 135 MB.
- **A handover** takes about 2.5 ms for each million bonds that it leaves. `hand_over_many` stops the 4.5 million bonds of 3,000 series in about 0.2 s.

## How it works
1. Readings are filled on their way to the windows (intake.stet, filler.stet). Those that a late one could still change are kept as they were given, and are run through again if it does (backlog.stet).
2. Each series keeps its readings (history.stet, chunks.stet) and sliding sums of them, which it adds up afresh before rounding errors can matter (series.stet, sums.stet). It doesn't read those that have come to rest (lull.stet).
3. At each tick the sums give a *step*, which is three numbers that carry any known correlation on (step.stet). That keeps the bonds up (ledger.stet, merge.stet).
4. New bonds come from the surveys (search.stet). Each looks at the readings that will stay in the window until the next one, which are enough to rule most pairs out until then (leeway.stet). Among up to about 25 series, or 256 if the window is short, it's quicker to carry every pair (costs.stet).
5. A survey sums each series up by its sixteen lowest frequencies (summary.stet), and places it on a grid (grid.stet). Sixteen neighbors form a patch (patch.stet). Nearby patches are screened by their summaries, and then by rough samples (block.stet).
6. The pairs that remain are carried roughly (strips.stet), and are compared in full when they come close to the threshold (scout.stet).
7. A series that does what the survey didn't allow for, such as spiking, getting a late reading or coming back from a gap, is a *stray*, and is screened again at once. To the search, a handover is like a gap.

## Working on it
A change has to pass `stet prove --thorough`, and then `stet test --thorough --scripts`. NOTES.md has the rules that it has to keep.

| Where | What belongs there |
|-|-|
| lockstep.stet, bond.stet | These have the calls and the main types that users see. ledger_terms.stet defines the words in their claims on bonds and events. |
| NAME.tests | This tests NAME.stet, and can see inside it. |
| tests/ | These tests use only the public calls. Helpers that only tests share are in tests/helpers/. |
| test/ | These scripts try an optimized build, for its size, speed and cores. `--scripts` runs each file there, so it has no helpers. |
| checks/ | This has the programs that those scripts build, and the modules that they share with the tests. plain.stet is the full comparison's model, and must use none of the package. |
| bench/ | These programs print times, and check nothing. |
| proofs/ | This has the lemmas, and the proofs that `stet prove` has saved. |
