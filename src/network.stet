// A simulated network, which loses, repeats and delays packets. Each packet has its own delay, so
// they overtake each other.
import random
import ./machine { Packet, Time }

// In percent. A network that lost everything would never finish.
pub type Chance = Int where 0 <= it <= 90

pub type Delay = Int where 1 <= it <= 1000

pub data Faults { loss: Chance, repeats: Chance, max_delay: Delay }

pub type Network {
  pub readonly sent: Int = 0,
  pub readonly lost: Int = 0,
  faults: Faults,
  rng: random.Rng,
  arrivals: Map<Time, List<Packet>> = Map(),
}

pub fn Network.new(faults: Faults, rng: random.Rng) -> Network { Network { faults, rng } }

pub fn Network.send(edit self, now: Time, take packet: Packet) {
  @sent += 1
  if @rng.below(100) < @faults.loss {
    @lost += 1
    return
  }

  if @rng.below(100) < @faults.repeats { @delay(now, packet) }
  @delay(now, packet)
}

fn Network.delay(edit self, now: Time, take packet: Packet) {
  arrival = now + @rng.between(1, @faults.max_delay)
  @arrivals.get_or_insert(arrival, []).push(packet)
}

pub fn Network.take_arrivals(edit self, now: Time) -> List<Packet> {
  var packets = @arrivals.swap_remove(now) else []
  @rng.shuffle(edit packets)
  packets
}

test "packets are lost, repeated and reordered" {
  var network = Network.new(Faults { loss: 20, repeats: 20, max_delay: 5 }, random.new(1))
  for number in 0..100 {
    network.send(number, Packet { from: :desk, to: :desk, contents: :acknowledged([number]) })
  }

  var arrived = List<Int>()
  for now in 0..105 {
    for packet in network.take_arrivals(now) {
      if packet.contents is :acknowledged(numbers) { arrived.extend(numbers) }
    }
  }

  distinct = Set.of(arrived).size
  expect network.lost > 0 and distinct == 100 - network.lost
  expect arrived.size > distinct and not arrived.is_sorted()
}
