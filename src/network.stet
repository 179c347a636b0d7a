// Decides what becomes of each message: when it arrives, how many times, or not at all.
import random
import ./cluster { ServerId }

pub type Percent = Int where 0 <= it <= 100, "must be from 0 to 100"

pub data Faults { loss: Percent = 0, duplicate: Percent = 0, delay: Percent = 0 }
pub data Traffic { sent: Int = 0, lost: Int = 0, duplicated: Int = 0, delayed: Int = 0 }

// A delayed message can outlast every timeout of the servers.
const longest_delay_ms = 10_000

pub type Network {
  faults: Faults,
  rng: random.Rng,
  side: Set<ServerId> = Set(),  // the servers that a split has parted from the rest
  pub readonly traffic: Traffic = Traffic {},
}

pub fn Network.new(faults: Faults, rng: random.Rng) -> Network { Network { faults, rng } }

pub fn Network.split(edit self, side: [ServerId]) { @side = Set.of(side) }

pub fn Network.heal(edit self) { @side.clear() }

// Returns how long each copy of a message between two servers takes to arrive.
pub fn Network.between_servers(edit self, from: ServerId, to: ServerId) -> List<Duration> {
  @carry(is_blocked: @side.has(from) != @side.has(to))
}

// Browsers reach both sides of a split, which is the hard case for the servers.
pub fn Network.with_browser(edit self) -> List<Duration> { @carry(is_blocked: false) }

fn Network.carry(edit self, is_blocked: Bool) -> List<Duration> {
  @traffic.sent += 1
  if is_blocked or @happens(@faults.loss) {
    @traffic.lost += 1
    return []
  }

  if not @happens(@faults.duplicate) { return [@latency()] }
  @traffic.duplicated += 1
  [@latency(), @latency()]
}

fn Network.latency(edit self) -> Duration {
  if not @happens(@faults.delay) { return Duration.from_ms(@rng.between(2, 20)) }
  @traffic.delayed += 1
  Duration.from_ms(@rng.between(20, longest_delay_ms))
}

fn Network.happens(edit self, chance: Percent) -> Bool { @rng.below(100) < chance }
