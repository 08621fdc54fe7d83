// Prints a digest of all that a watcher says at every tick, down to the last bit of each
// correlation. test/cores.sh expects the same on any number of cores.
import lockstep { Bond }
import ./link { Link, Terms, lost_and_late }
import ./upsets { Feed, Upset }

data TooFewBonds { upset: Upset, count: Size }

type Digest { value: u64 = 0 }

fn Digest.add(edit self, word: u64) {
  mixed = (@value ^ word) *% 0x9e37_79b9_7f4a_7c15
  @value = mixed ^ (mixed >> 32)
}

fn Digest.add_numbers(edit self, numbers: [Int]) {
  @add(u64(numbers.size))
  for number in numbers { @add(u64(number)) }
}

fn Digest.add_bond(edit self, bond: Bond) {
  @add_numbers([bond.pair.first, bond.pair.second, Int(bond.direction), bond.ticks])
  @add(bond.correlation.bits())
}

fn Digest.add_events(edit self, events: [lockstep.Event]) {
  for event in events {
    @add(u64(event is :started(_)))
    match event {
      :started(bond) | :stopped(bond) => @add_bond(bond)
    }
  }
}

fn digest_of(upset: Upset, count: Size, window: Int, ticks: Int, terms: Terms = Terms {}) -> u64 {
  var watcher = terms.watcher(count, window, threshold: 0.9), digest = Digest {}, most_bonds = 0
  var feed = Feed.new(upset, count, seed: window), link = Link.new(terms, count)
  for tick in 0..ticks {
    for id in link.retire() { digest.add_events(watcher.hand_over(id)) }
    var readings = feed.read(tick)
    link.withhold(tick, edit readings)
    for late in link.arrivals(tick) { watcher.give_late(late.id, late.ticks_back, late.reading) }
    report = watcher.tick(readings)
    digest.add_events(report.events)
    digest.add_numbers(report.constant)
    digest.add_numbers(report.incomplete)
    for one in report.filled { digest.add_numbers([one.series, one.count]) }
    for bond in watcher.bonds() { digest.add_bond(bond) }
    most_bonds = max(most_bonds, watcher.bonds().size)
  }

  // With fewer, the ledger wouldn't have a part for each of eight cores.
  if most_bonds < 2048 { fail TooFewBonds { upset, count: most_bonds } }
  digest.value
}

// There are enough series for all of the shards and scouts.
fn main() {
  for upset in Upset.all {
    Console.print("{upset}: {digest_of(upset, count: 2100, window: 60, ticks: 260)}")
  }

  changing = Terms { ..lost_and_late, turnover: 0.002 }
  for (name, terms) in [("lost and late", lost_and_late), ("handed over", changing)] {
    Console.print("{name}: {digest_of(:calm, count: 2100, window: 60, ticks: 260, terms)}")
  }
}
