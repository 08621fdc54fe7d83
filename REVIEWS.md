# Reviews

## 2027-01-09, at 2a94ff8
I found no wrong answer, and one case that's far too slow. Times are from an optimized build on four cores, and count just the watcher's calls.

### Bug: a few more idle series turn seconds into minutes
**Input.** One-minute load averages, read each second over a day's window, of which 135 go idle and die away. Make `Watcher.new(count, window: 86_400, threshold: 0.9)`, and give it 98,400 ticks of these readings, which all begin at 0.5. `rng` is `random.new(1)`.

```stet
for id, edit x in readings {
  x = 0.983 * x + if id < idle and tick >= id * 10 { 0.0 } else { 0.017 * rng.float() }
}
```

**What's right.** The last 12,000 ticks should take seconds, and 1,000 series shouldn't take longer than 2,000 that have the same idle ones among them. Load averages and rate meters die away like this whenever a host goes quiet. README.md says that such series cost more memory, but promises about eight surveys a window, and these ticks are a seventh of one.

**What it did.** They took almost four minutes. Adding 100 unrelated series made that six times faster.

| `count` | `idle` | The last 12,000 ticks | Ticks over 20 ms | Bonds at the end |
|-:|-:|-:|-:|-:|
| 1,000 | 0 | 0.3 s | 1 | 0 |
| **1,000** | **135** | **232 s** | **1,085** | 9,045 |
| 1,100 | 135 | 37 s | 132 | 9,045 |
| 2,000 | 135 | 42 s | 75 | 9,045 |

Among 1,000 series, the first 5,000 of those ticks took 15 s with 125 idle, and 83 s with 135. A live feed at a tick a second would still keep up, so this hurts a replay, or a faster or larger feed.

### For the owner to decide
README.md or NOTES.md names each of these.
1. **Many handovers at once can take minutes.** In the fleet of `tmp/fleet 40000 360 0.9 460`, which has 3.6 million bonds, handing over the first 2,000 positions took 17 s, and all of them took 121 s. One tick of missing readings stops the same bonds in 0.26 s. With 5,000 series that are all bonded, it took 83 s. No tick can be given meanwhile. Should there be a quick way to replace a whole fleet?
2. **Series that are always late slow every tick.** With 5,000 series of noise, a window of 3,600 and limits (5, 360, 1), a tick took 0.3 ms. If 1% always came a tick late it took 5 ms, and at 15% it took 37 ms. README.md's times only go up to 1%.
3. **Filling can make bonds up.** Twenty series of standard normal noise, at a window of 360, a threshold of 0.9 and limits (5, 36, 0), all read 40 once, and then lost five ticks. All 190 pairs bonded. Without the loss, none did.
4. **A caller that follows only the ticks' events sees two starts in a row** for a pair that's handed over and bonds again, since just `hand_over` returns the stop. The compiler makes that caller write `_ =`, so it's hard to do by accident. This is NOTES.md's first open question.
5. **A watcher that's too large stops the program.** `Watcher.new(5000, 86_400_000, 0.9)`, which is a day given in milliseconds, ended with "The program ran out of memory", and `catch` didn't get it.

### What I tried
- About 6,600 random runs against a full comparison of my own, checking every bond, event and list at every tick. They had 2 to 900 series, windows of 2 to 700, and thresholds from 1e-300 to 1. They mixed spikes, steps, decays, stalls, ties, large offsets, and the largest and smallest floats with outages, late readings, single and mass handovers, refusals, and copies of the watcher. All matched. I ran 600 again on one core, with the same tallies.
- Pairs that sit exactly on a threshold of 1, for up to a million ticks. None stopped. The largest error was 7e-11, at a window of 2, where 1e-10 would stop one.
- The times of 16 kinds of series, most at 5,000 series and a window of 3,600.
- No series at all, and a window of 2³¹ with the largest limits.
- Adding the package to a new program, README.md's three examples, and that program's release, which took two minutes.

## 2027-01-09, at ce0e206
This second review looked at longer windows and larger fleets than the first, and followed up its near miss at a window of 2. I found two cases that are too slow, and one small wrong answer. The code hasn't changed, so the bug and the questions above still stand.

Times are from an optimized build on four cores. They count just the calls of `tick`, once the windows are full. The long ones varied by up to half from run to run.

### Bug 1: a long window turns seconds into minutes, even on plain noise
**Input.** Make `Watcher.new(count, window, threshold: 0.9)`, where a week of one reading a second is a window of 604,800. Fill the window, and then time the ticks below. `rng` is `random.new(1)`, and the readings begin at 0. Nothing is lost, late or spiky.

```stet
for edit x in readings { x = rng.float() }   // Noise.
for edit x in readings { x += rng.float() }  // Counters.
```

**What's right.** A tick should cost about the same on average at any window. README.md says that there are about eight surveys a window, and that between them a bond is carried by three numbers a tick. So a week's ticks should have about eight slow ones. Even at the longest tick that I saw on noise, 1.3 s, those would add only 11 s.

**What it did.** The same ticks took 30 times as long as at a window of an hour, with the same bonds and no events. The week of noise had 315 ticks that took over 0.1 s.

| Series | Ticks | Bonds | Window | Time | Longest tick |
|-|-:|-:|-:|-:|-:|
| 400 of noise | 604,800 | 0 | 3,600 | 7.7 s | 0.003 s |
| | | | 86,400 | 31 s | 0.07 s |
| | | | **604,800** | **229 s** | 1.3 s |
| 200 counters | 100,000 | 19,900 | 3,600 | 6.0 s | 0.02 s |
| | | | **604,800** | **197 s** | 6.0 s |

A live feed at a tick a second would keep up on average, but the counters would hold it up for seconds at a time.

### Bug 2: 96 series take five times as long as 97
**Input.** The noise of bug 1, for 604,800 ticks, with a `count` of 96 and then of 97.

**What's right.** One series fewer shouldn't take longer. README.md says that "with up to about a hundred series … it's quicker to carry every pair".

**What it did.**

| Window | 96 series | 97 series |
|-:|-:|-:|
| 3,600 | 10 s | 1.8 s |
| 604,800 | **256 s** | 54 s |

It's the same with late readings. At a window of 86,400, with limits (1, 8,640, 1) and 1% of the readings a tick late, a tick took 6.7 ms with 96 series, and 1.4 ms with 97.

### Bug 3: a perfect bond stops and starts again, at a threshold of 1
This one is small. I saw it only at a window of 2, and had to search for the input.

**Input.**

```stet
var watcher = Watcher.new(2, window: 2, threshold: 1.0)
for t in 0..1107 {
  a = [0.8, 0.2, 0.5][t % 3] + if t >= 1100 { 6.0 } else { 0.0 }
  b = if t == 1102 { 60.0 } else { F64(t % 2) }
  report = watcher.tick([a, b])
}
```

**What's right.** At `t` = 1104 the windows are 6.5, 6.8 and 1, 0, whose correlation is exactly -1. It's -1 at 1102, 1103 and 1105 too. NOTES.md says that a correlation that's exactly on the threshold counts. So there should be no event at 1104 or 1105, and the bond should be 4 ticks long at 1105.

**What it did.** It reported a stop at 1104, when `bonds()` was empty, and a start at 1105, with a length of 1. The error is 1.5e-10. That's within README.md's 1e-9, so it's only NOTES.md's promise that's broken.

### What I tried
- 629 random runs against exact integer arithmetic, checking every pair's bond, correlation and length, and the incomplete series, at every tick. They had up to 180 series at windows of 1,000 to 40,000, or 1,000 to 1,600 series at windows of 100 to 600, and thresholds from 0.3 to 0.999. Their groups were built to sit near the threshold, with spikes, steps, stalls, fills, handovers, a lateness of up to nearly the window, an offset of 1e15, and huge and subnormal scales. All matched, and the largest error was 7e-13.
- A window of 2 at a threshold of 1. Sixteen kinds of ordinary series, for 300,000 ticks each, had no false stop. Of about 100,000 inputs shaped like bug 3's, 13 had one, and the largest error was 1.8e-10.
- The times of 16 kinds of series, such as rare events, heavy tails, counters that reset and busy spells, at 2,000 series and a window of 21,600. I ran six again at 30,000 series and a window of 360. Some took ten or more times as long as noise. The slowest was a burst that all series share, as it leaves the window, when many pairs really do start and stop.
- Raising the lateness from 1 to the window less 2, or the threshold from 0.9 to 1. Each about doubled the time at most.
- Twelve watchers in concurrent tasks, and a `--dev` build. Their bonds were the same to the last bit as those of an optimized build with one watcher at a time.
- The memory of 400 series at a window of 604,800, which was within README.md's 10 bytes a reading.
