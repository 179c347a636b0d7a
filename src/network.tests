import ./testing/samples { id }

test "with no faults a message arrives once, and soon" (seed: Int) {
  var network = Network.new(Faults {}, random.new(seed))
  expect network.with_browser() is [latency] and 2ms <= latency <= 20ms
}

test "faults happen about as often as asked, and are counted" {
  var network = Network.new(Faults { loss: 20, duplicate: 50, delay: 10 }, random.new(1))
  var arrivals = List<Duration>()
  for _ in 0..10_000 { arrivals += network.with_browser() }
  traffic = network.traffic
  expect 1800 < traffic.lost < 2200 and 3800 < traffic.duplicated < 4200
  expect 1050 < arrivals.count(latency => latency > 20ms) <= traffic.delayed < 1350
  expect arrivals.size == traffic.sent - traffic.lost + traffic.duplicated
}

test "a split parts servers from each other, both ways, but not from browsers" {
  var network = Network.new(Faults {}, random.new(1))
  network.split([id("a1"), id("b1")])
  expect network.between_servers(id("a1"), id("c1")).is_empty()
  expect network.between_servers(id("c1"), id("a1")).is_empty()
  expect network.between_servers(id("a1"), id("b1")).size == 1
  expect network.with_browser().size == 1
  network.heal()
  expect network.between_servers(id("a1"), id("c1")).size == 1
}
