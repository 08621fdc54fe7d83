// Watches five metrics of a made-up service. Its cache fails from minute 60 to minute 120, and its
// thermometer misses a reading at minute 90.
import lockstep { Bond, Watcher }
import random

const names: List<Text> = ["requests", "idle cpu", "database load", "temperature", "replicas"]

fn read_metrics(minute: Int, edit rng: random.Rng) -> List<F64> {
  requests = 1000.0 + 300.0 * (F64(minute) / 3.0).sin() + 20.0 * rng.normal()
  idle_cpu = 95.0 - requests / 20.0 + rng.normal()
  database_load = 50.0
    + rng.normal()
    + if 60 <= minute < 120 { requests / 10.0 - 60.0 } else { 0.0 }
  temperature = if minute == 90 { lockstep.missing } else { 40.0 + rng.normal() }
  [requests, idle_cpu, database_load, temperature, 3.0]
}

fn describe(bond: Bond) -> Text {
  verb = match bond.direction {
    :together => "with"
    :opposed => "against"
  }

  "{names[bond.pair.first]} moving {verb} {names[bond.pair.second]}"
}

fn list_names(ids: [Size]) -> Text { ids.map(id => names[id]).join(", ") }

fn main() {
  var watcher = Watcher.new(names.size, window: 20, threshold: 0.9), rng = random.new(1)
  for minute in 0..150 {
    report = watcher.tick(read_metrics(minute, edit rng))
    for event in report.events {
      Console.print(match event {
        :started(bond) => "{minute}: start  {describe(bond)} ({bond.correlation.to_fixed(2)})"
        :stopped(bond) => "{minute}: stop   {describe(bond)}, after {bond.ticks} minutes"
      })
    }

    if minute == 100 {
      Console.print("{minute}: constant: {list_names(report.constant)}")
      Console.print("{minute}: incomplete: {list_names(report.incomplete)}")
    }
  }

  for bond in watcher.bonds() {
    Console.print("still {describe(bond)}, for {bond.ticks} minutes")
  }
}
