// Makes up the records that a network of gateways would send.
import random
import ./record { Node, Part, Reason, Record, SessionId }

const max_session_length = 12  // In records.
const handover_percent = 25

pub type GatewayCount = Int where 1 <= it <= 100
pub type Percent = Int where 0 <= it <= 100

type Gateway { node: Node, sessions_opened: u32 = 0 }

// `trouble` is the chance of each mishap: a restart before a session, and for each record that it's
// lost, sent twice or claimed by another gateway too.
pub type Network { rng: random.Rng, gateways: List<Gateway> = [], trouble: Percent }

pub fn Network.new(gateways: GatewayCount, trouble: Percent, seed: u64) -> Network {
  var network = Network { rng: random.new(seed), trouble }
  for id in 1..=gateways { network.gateways.push(network.boot(u32(id))) }
  network
}

pub fn Network.gateway_ids(self) -> List<u32> { @gateways.map(gateway => gateway.node.gateway) }

// Returns the records of some new sessions, out of order and mixed with each other.
pub fn Network.next_records(edit self, sessions: Int) -> List<Record> {
  var records = List<Record>()
  for _ in 0..sessions {
    for record in @next_session() {
      if @has_mishap() { continue }
      records.push(record)
      if @has_mishap() { records.push(record) }
      if record.position > 1 and @has_mishap() {
        records.push(Record { ..record, part: @part(@any_node(), :time_limit) })
      }
    }
  }

  @rng.shuffle(edit records)
  records
}

fn Network.next_session(edit self) -> List<Record> {
  session = @open_session()
  length = @rng.between(1, max_session_length)
  var records = List<Record>(), node = session.origin()
  for position in 1..=length {
    is_handover = @rng.below(100) < handover_percent
    next = if is_handover { @any_node() } else { node }
    reason: Reason = if position == length {
      if @has_mishap() { :dropped } else { :released }
    } else if next != node {
      :handover(next.gateway)
    } else {
      if @rng.chance(0.5) { :time_limit } else { :volume_limit }
    }

    records.push(Record { session, position, part: @part(node, reason) })
    node = next
  }

  records
}

fn Network.open_session(edit self) -> SessionId {
  index = @rng.below(@gateways.size)
  if @has_mishap() { @gateways[index] = @boot(@gateways[index].node.gateway) }
  edit home = @gateways[index]
  home.sessions_opened += 1
  SessionId { gateway: home.node.gateway, boot: home.node.boot, number: home.sessions_opened }
}

// A gateway numbers its sessions from 1 again. Its boot number is random, so that simulations with
// different seeds can share a collector.
fn Network.boot(edit self, gateway: u32) -> Gateway {
  Gateway { node: Node { gateway, boot: u32.wrap(@rng.next()) } }
}

fn Network.any_node(edit self) -> Node {
  index = @rng.below(@gateways.size)
  @gateways[index].node
}

fn Network.part(edit self, from: Node, reason: Reason) -> Part {
  Part { from, up: @rng.below(1_000_000), down: @rng.below(20_000_000), reason }
}

fn Network.has_mishap(edit self) -> Bool { @rng.below(100) < @trouble }
