// Trouble, and then a lull that lasts until sessions start to expire. Clicks that the trouble left
// half done have had time to tell by then.
import random
import ../cluster { Cluster }
import ../plan { Cue }
import ./cues { adds, soon_after }

const shoppers = 8

pub table Shop | racks: Int | per_rack: Int {
  pair         | 2          | 1
  trio         | 3          | 1
  two_by_two   | 2          | 2
}

pub fn Shop.cluster(self) -> Cluster { Cluster { racks: @racks, per_rack: u8(@per_rack) } }

// The sessions' first half hours end between 30m and 30m20s, and their second clicks' after 33m.
// The last cue comes before 31m30s, and by then the network is whole and every server is up.
pub fn plan(cluster: Cluster, seed: Int) -> List<Cue> {
  var rng = random.new(seed), cues = List<Cue>()
  servers = cluster.servers()
  for number in 0..shoppers {
    for start in [0s, 3m] {
      at = soon_after(start, 20s, edit rng)
      cues.push(adds(at, "s{number}"))
    }
  }

  cues.push(Cue { at: 3m, action: :split(rng.sample(servers, servers.size / 2)) })
  cues.push(Cue {
    at: soon_after(if rng.chance(0.5) { 4m } else { 30m }, 1m, edit rng),
    action: :heal,
  })

  if rng.chance(0.3) {
    (victim, at) = (servers[rng.below(servers.size)], soon_after(30m, 1m, edit rng))
    cues += [Cue { at, action: :crash(victim) }, Cue { at: at + 1s, action: :start(victim) }]
  }

  if rng.chance(0.7) {
    leaving = servers[rng.below(servers.size)]
    cues.push(Cue { at: soon_after(30m, 30s, edit rng), action: :restart(:server(leaving)) })
  }

  cues + [Cue { at: soon_after(31m + 1s, 29s, edit rng), action: :wait }]
}
