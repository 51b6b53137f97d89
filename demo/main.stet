// Compares two hours of requests to a web site, by the client's IPv4 address. None of the clients
// that changed is among the busiest in either hour.
import movers { Mover, Shape, Sketch }
import random

// A real program should draw its seed at random and keep it private, if outsiders choose the keys.
const seed = 2027

// Returns an hour of ordinary traffic from 50,000 clients, whose counts vary a little each hour.
fn ordinary_hour(hour: Int) -> Sketch {
  var sketch = Sketch.new(seed, Shape { key_size: 4 })
  var addresses = random.new(0), jitter = random.stream(1, hour)
  for rank in 1..=50_000 {
    sketch.add(addresses.bytes(4), 2_000_000 / rank + jitter.between(-10, 10))
  }

  sketch
}

fn print_movers(title: Str, list: [Mover]) {
  Console.print(title)
  for mover in list {
    address = mover.key.map(byte => "{byte}").join(".")
    Console.print("  {address.pad_end(15)} {mover.change.with_commas().pad_start(7)}")
  }
}

fn main() {
  var earlier = ordinary_hour(1), later = ordinary_hour(2)

  // A crawler arrives, a client starts to retry, and a partner's feed goes silent.
  later.add([203, 0, 113, 7], 9000)
  earlier.add([198, 51, 100, 23], 300)
  later.add([198, 51, 100, 23], 2800)
  earlier.add([192, 0, 2, 44], 4000)

  report = later.minus(earlier).report(1000)
  print_movers("Rising", report.risers)
  print_movers("Falling", report.fallers)
  Console.print("{report.crowded_buckets} buckets were too crowded to read")
}
