# Reviews

## 2027-01-09, at 2a94ff8
I found no wrong answer, and one case that's far too slow. Times are from an optimized build on four cores, and count just the watcher's calls.

### Bug: a few more idle series turn seconds into minutes
**Input.** One-minute load averages, read each second over a day's window, of which 135 go idle and die away. Make `Watcher.new(count, window: 86_400, threshold: 0.9)`, and give it 98,400 ticks of these readings, which all begin at 0.5. `rng` is `random.new(1)`.

```stet
for id, edit x in readings {
  x = 0.983 * x + if id < idle and tick >= id * 10 { 0.0 } else { 0.017 * rng.float() }
}
```

**What's right.** The last 12,000 ticks should take seconds, and 1,000 series shouldn't take longer than 2,000 that have the same idle ones among them. Load averages and rate meters die away like this whenever a host goes quiet. README.md says that such series cost more memory, but promises about eight surveys a window, and these ticks are a seventh of one.

**What it did.** They took almost four minutes. Adding 100 unrelated series made that six times faster.

| `count` | `idle` | The last 12,000 ticks | Ticks over 20 ms | Bonds at the end |
|-:|-:|-:|-:|-:|
| 1,000 | 0 | 0.3 s | 1 | 0 |
| **1,000** | **135** | **232 s** | **1,085** | 9,045 |
| 1,100 | 135 | 37 s | 132 | 9,045 |
| 2,000 | 135 | 42 s | 75 | 9,045 |

Among 1,000 series, the first 5,000 of those ticks took 15 s with 125 idle, and 83 s with 135. A live feed at a tick a second would still keep up, so this hurts a replay, or a faster or larger feed.

### For the owner to decide
README.md or NOTES.md names each of these.
1. **Many handovers at once can take minutes.** In the fleet of `tmp/fleet 40000 360 0.9 460`, which has 3.6 million bonds, handing over the first 2,000 positions took 17 s, and all of them took 121 s. One tick of missing readings stops the same bonds in 0.26 s. With 5,000 series that are all bonded, it took 83 s. No tick can be given meanwhile. Should there be a quick way to replace a whole fleet?
2. **Series that are always late slow every tick.** With 5,000 series of noise, a window of 3,600 and limits (5, 360, 1), a tick took 0.3 ms. If 1% always came a tick late it took 5 ms, and at 15% it took 37 ms. README.md's times only go up to 1%.
3. **Filling can make bonds up.** Twenty series of standard normal noise, at a window of 360, a threshold of 0.9 and limits (5, 36, 0), all read 40 once, and then lost five ticks. All 190 pairs bonded. Without the loss, none did.
4. **A caller that follows only the ticks' events sees two starts in a row** for a pair that's handed over and bonds again, since just `hand_over` returns the stop. The compiler makes that caller write `_ =`, so it's hard to do by accident. This is NOTES.md's first open question.
5. **A watcher that's too large stops the program.** `Watcher.new(5000, 86_400_000, 0.9)`, which is a day given in milliseconds, ended with "The program ran out of memory", and `catch` didn't get it.

### What I tried
- About 6,600 random runs against a full comparison of my own, checking every bond, event and list at every tick. They had 2 to 900 series, windows of 2 to 700, and thresholds from 1e-300 to 1. They mixed spikes, steps, decays, stalls, ties, large offsets, and the largest and smallest floats with outages, late readings, single and mass handovers, refusals, and copies of the watcher. All matched. I ran 600 again on one core, with the same tallies.
- Pairs that sit exactly on a threshold of 1, for up to a million ticks. None stopped. The largest error was 7e-11, at a window of 2, where 1e-10 would stop one.
- The times of 16 kinds of series, most at 5,000 series and a window of 3,600.
- No series at all, and a window of 2³¹ with the largest limits.
- Adding the package to a new program, README.md's three examples, and that program's release, which took two minutes.
