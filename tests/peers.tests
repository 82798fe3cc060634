// Homes that join during the evening. I'm .10 in home 2, Ann is .10 in home 1, and Dee is .10 in
// home 3.

import lanbridge { BadPeer, HomeId, Outcome, Settings }
import ../game
import ./helpers {
  Homes, Packet, Sent, alias, broadcast, delivered, ip, machine, start, trio_settings,
}

fn with_my_peers(peers: List<HomeId>) -> Homes {
  var homes = Homes.trio()
  homes.restart(Settings { ..trio_settings(2), peers })
  homes
}

// Has a home add a peer, and returns the outcomes there. Any reply arrives too.
fn join(edit homes: Homes, home: HomeId, peer: HomeId) -> List<Outcome> {
  packets = homes.add_peer(home, peer)
  homes.exchange(packets).map(sent => sent.outcome)
}

// Has a home's player broadcast a message, and returns the packet for me, which hasn't arrived yet.
fn post(edit homes: Homes, home: HomeId, message: [u8]) -> Packet {
  sent = homes.hear(home, broadcast(machine(10), message))
  sent.packets.first_where(packet => packet.to == 2) else panic("nothing was sent to me")
}

fn say(edit homes: Homes, home: HomeId, message: [u8]) -> Sent {
  packet = post(edit homes, home, message)
  homes.exchange([packet])[0]
}

// Returns the homes that my broadcast is sent to, which are none if it's throttled.
fn reach(edit homes: Homes, message: [u8], host: u8 = 10) -> List<HomeId> {
  sent = homes.hear(2, broadcast(machine(host), message))
  expect sent.outcome == if sent.packets.is_empty() { Outcome.throttled } else { Outcome.tunneled }
  sent.packets.map(packet => packet.to)
}

fn search(edit homes: Homes) -> Sent { homes.hear(2, broadcast(machine(10), game.search())) }

fn presence() -> List<u8> { game.presence(ip(10), "hello") }
fn chat(text: Str = "hi") -> List<u8> { game.message(:chat, text) }
fn announcement(host: u8 = 10) -> List<u8> { game.announce(ip(host), "Io", 60) }
fn stranger(home: HomeId) -> Sent { Sent { outcome: :dropped(:not_a_peer(home)) } }

test "a friend who turns up late is heard once her home is added" {
  var homes = with_my_peers([1])
  expect say(edit homes, 1, chat()) == delivered(broadcast(alias(200), chat()))
  expect say(edit homes, 3, presence()) == stranger(3)

  homes.now += 258ms
  [reading, request] = homes.add_peer(2, 3) else panic("two packets")
  expect reading.to == 3 and reading.bytes[..2] == [0, 1]
  expect reading.bytes[4..] == [0, 0, 0, 0, 1, 2]
  expect request == Packet { from: 2, to: 3, bytes: [0, 0] }
  expect homes.bridges[2].peers() == [1, 3]
  expect say(edit homes, 3, chat()) == delivered(broadcast(alias(201), chat()))
}

test "adding this home or a peer is refused, and changes and sends nothing" {
  var homes = with_my_peers([1]), sent = 0
  _ = join(edit homes, 2, 3)
  expect reach(edit homes, presence()) == [1, 3]

  later = homes.now + 1h
  expect homes.bridges[2].add_peer(3, later, (_, _) => { sent += 1 }) fails :already_a_peer(3)
  expect homes.bridges[2].add_peer(2, later, (_, _) => { sent += 1 }) fails :this_home
  expect sent == 0 and homes.bridges[2].peers() == [1, 3]
  expect reach(edit homes, presence()) == []
}

expect "{BadPeer.already_a_peer(3)}" == "home 3 is already a peer"

test "two homes that have added each other spend no announcement on comparing clocks" {
  var homes = with_my_peers([])
  homes.restart(Settings { ..trio_settings(3), peers: [] })
  first = each(u8(2), u8(3))
  homes.now = start() + 1s
  expect join(edit homes, first, 5 - first) == [stranger(first).outcome, stranger(first).outcome]
  homes.now = start() + 2s
  expect join(edit homes, 5 - first, first) == [:noted, :answered(1)]

  homes.now = start() + each(2s, 3s)
  arrival = delivered(broadcast(alias(200), announcement(200)))
  expect say(edit homes, 3, announcement()) == arrival
  expect search(edit homes).outcome == :answered(1)
  expect homes.carry(2, broadcast(machine(10), announcement()))[0].frames == arrival.frames
}

test "a newcomer needn't wait for a repeat that was being held back" {
  var homes = with_my_peers([1])
  homes.now = start() + 1s
  expect reach(edit homes, presence()) == [1]
  homes.now += 100ms
  expect reach(edit homes, presence()) == []
  homes.now += 100ms
  _ = join(edit homes, 2, 3)
  homes.now += 100ms
  expect reach(edit homes, presence()) == [1, 3]
  homes.now += 100ms
  expect reach(edit homes, presence()) == []
}
