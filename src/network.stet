// A simulated network of stations. Time passes in rounds, and a seed decides every fault.
import random { Rng }
import ./orders { Form, Resident, StationId }
import ./rulings { RulingForm }
import ./station { Message, Station }

pub type Percent = Int where 0 <= it <= 100

pub data Faults {
  loss: Percent,        // of packets
  duplicates: Percent,  // of packets
  crashes: Percent,     // of stations, in each round
  max_delay: Size,      // in rounds
}

pub data Tally {
  rounds: Int = 0,
  sent: Int = 0,
  lost: Int = 0,
  duplicated: Int = 0,
  crashes: Int = 0,
}

// What can happen at one station, apart from random faults.
pub type Action =
  | order(Form)
  | rule(RulingForm, residents: List<Resident>)  // The form is for these residents.
  | cancel(number: Text)
  | offline
  | online
  | crash
  | restart

pub type Node {
  pub readonly station: Station,
  is_online: Bool = true,
  pub readonly is_down: Bool = false,
}

pub fn Node.is_reachable(self) -> Bool { @is_online and not @is_down }

type Packet { from: StationId, to: StationId, due: Int, message: Message }

pub type Network {
  pub readonly nodes: List<Node>,
  pub readonly tally: Tally = Tally {},
  in_flight: List<Packet> = [],
  faults: Faults,
  rng: Rng,
}

pub fn Network.new(faults: Faults, seed: Int) -> Network {
  Network { nodes: [], faults, rng: random.new(seed) }
}

// It starts with an empty journal, and has the next id.
pub fn Network.add_station(edit self) { @nodes.push(Node { station: Station(@nodes.size) }) }

// Returns false if a form or a cancellation is refused, because the station is down.
pub fn Network.act(edit self, id: StationId, action: Action) -> Bool {
  edit node = @nodes[id]
  match action {
    :order(_) | :rule(_, _) | :cancel(_) if node.is_down => return false
    :order(form) => node.station.accept_order(form)
    :rule(form, residents) => node.station.accept_ruling(form, residents)
    :cancel(number) => node.station.accept_cancellation(number)
    :offline => node.is_online = false
    :online => node.is_online = true
    :restart => node.is_down = false
    :crash => {
      if not node.is_down { @tally.crashes += 1 }
      node.station.crash()
      node.is_down = true
    }
  }

  true
}

pub fn Network.run_round(edit self) {
  @tally.rounds += 1
  for id in 0..@nodes.size { @take_turn(id) }

  var arriving = List<Packet>()
  for packet in take replace(edit @in_flight, []) {
    if packet.due <= @tally.rounds { arriving.push(packet) } else { @in_flight.push(packet) }
  }

  @rng.shuffle(edit arriving)
  for packet in take arriving { @deliver(packet) }
}

// Runs until the reachable stations have the same entries. Returns false if it gave up.
pub fn Network.settle(edit self, max_rounds: Size) -> Bool {
  for _ in 0..max_rounds {
    if @is_settled() { return true }
    @run_round()
  }

  @is_settled()
}

fn Network.is_settled(self) -> Bool {
  first = @nodes.first_where(node => node.is_reachable()) else return true
  @nodes.all(
    node => not node.is_reachable() or node.station.journal.has_same_stamps(first.station.journal)
  )
}

// A random crash comes at the worst moment, just before a station saves what it received in the
// last round. It restarts at once, but misses its turn.
fn Network.take_turn(edit self, id: StationId) {
  if @nodes[id].is_down { return }
  if @happens(@faults.crashes) {
    @tally.crashes += 1
    @nodes[id].station.crash()
    return
  }

  @nodes[id].station.save_inbox()
  if @nodes[id].is_online and @nodes.size > 1 {
    peer = (id + 1 + @rng.below(@nodes.size - 1)) % @nodes.size
    @send(id, peer, :digest(@nodes[id].station.digest()))
  }
}

fn Network.send(edit self, from: StationId, to: StationId, message: Message) {
  @tally.sent += 1
  if @happens(@faults.loss) {
    @tally.lost += 1
    return
  }

  copies = if @happens(@faults.duplicates) { 2 } else { 1 }
  @tally.duplicated += copies - 1
  for _ in 0..copies {
    due = @tally.rounds + @rng.below(@faults.max_delay + 1)
    @in_flight.push(Packet { from, to, due, message })
  }
}

fn Network.deliver(edit self, take packet: Packet) {
  if not @nodes[packet.to].is_reachable() {
    @tally.lost += 1
    return
  }

  replies = @nodes[packet.to].station.receive(packet.message)
  for reply in replies { @send(packet.to, packet.from, reply) }
}

fn Network.happens(edit self, chance: Percent) -> Bool { @rng.below(100) < chance }
