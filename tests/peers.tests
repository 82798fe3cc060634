// Homes that join and leave during the evening. I'm .10 in home 2, Ann is .10 in home 1, and Dee is
// .10 in home 3.

import lanbridge { BadPeer, HomeId, Outcome, Settings }
import ../game
import ./helpers {
  Homes, Packet, Sent, alias, arp_request, broadcast, clock_request, delivered, frame, ip, machine,
  start, trio_settings,
}

fn with_my_peers(peers: List<HomeId>) -> Homes {
  var homes = Homes.trio()
  homes.restart(Settings { ..trio_settings(2), peers })
  homes
}

// Has a home's player broadcast a message, and returns the packet for me, which hasn't arrived yet.
fn post(edit homes: Homes, home: HomeId, message: [u8]) -> Packet {
  sent = homes.hear(home, broadcast(machine(10), message))
  sent.packets.first_where(packet => packet.to == 2) else panic("nothing was sent to me")
}

fn say(edit homes: Homes, home: HomeId, message: [u8]) -> Sent {
  packet = post(edit homes, home, message)
  homes.exchange(packet)
}

// Returns the homes that my broadcast is sent to, which are none if it's throttled.
fn reach(edit homes: Homes, message: [u8], host: u8 = 10) -> List<HomeId> {
  sent = homes.hear(2, broadcast(machine(host), message))
  expect sent.outcome == if sent.packets.is_empty() { Outcome.throttled } else { Outcome.tunneled }
  sent.packets.map(packet => packet.to)
}

fn search(edit homes: Homes) -> Sent { homes.hear(2, broadcast(machine(10), game.search())) }

fn presence() -> List<u8> { game.presence(ip(10), "hello") }
fn chat(text: Str = "hi") -> List<u8> { game.message(:chat, text) }
fn announcement(host: u8 = 10) -> List<u8> { game.announce(ip(host), "Io", 60) }
fn stranger(home: HomeId) -> Sent { Sent { outcome: :dropped(:not_a_peer(home)) } }

test "a friend who turns up late is heard once her home is added" {
  var homes = with_my_peers([1])
  expect say(edit homes, 1, chat()) == delivered(broadcast(alias(200), chat()))
  expect say(edit homes, 3, presence()) == stranger(3)

  homes.now += 258ms
  [reading, request] = homes.add_peer(2, 3) else panic("two packets")
  expect reading.to == 3 and reading.bytes[..2] == [0, 1]
  expect reading.bytes[4..10] == [0, 0, 0, 0, 1, 2]
  expect request == Packet { from: 2, to: 3, bytes: concat([[0, 0], reading.bytes[2..10]]) }
  expect homes.bridges[2].peers() == [1, 3]
  expect say(edit homes, 3, chat()) == delivered(broadcast(alias(201), chat()))
}

test "a change of peers that makes no sense is refused, and changes and sends nothing" {
  var homes = with_my_peers([1]), sent = 0
  _ = homes.join(2, 3)
  expect reach(edit homes, presence()) == [1, 3]

  later = homes.now + 1h
  expect homes.bridges[2].add_peer(3, later, (_, _) => { sent += 1 }) fails :already_a_peer(3)
  expect homes.bridges[2].add_peer(2, later, (_, _) => { sent += 1 }) fails :this_home
  expect homes.bridges[2].remove_peer(4) fails :not_a_peer(4)
  expect homes.bridges[2].remove_peer(2) fails :not_a_peer(2)
  expect sent == 0 and homes.bridges[2].peers() == [1, 3]
  expect reach(edit homes, presence()) == []
}

expect "{BadPeer.already_a_peer(3)}" == "home 3 is already a peer"

test "two homes that have added each other spend no announcement on comparing clocks" {
  var homes = with_my_peers([])
  homes.restart(Settings { ..trio_settings(3), peers: [] })
  first = each(u8(2), u8(3))
  homes.now = start() + 1s
  expect homes.join(first, 5 - first) == [stranger(first).outcome, stranger(first).outcome]
  homes.now = start() + 2s
  expect homes.join(5 - first, first) == [:noted, :answered(1)]

  homes.now = start() + each(2s, 3s)
  arrival = delivered(broadcast(alias(200), announcement(200)))
  expect say(edit homes, 3, announcement()) == arrival
  expect search(edit homes).outcome == :answered(1)
  expect homes.carry(2, broadcast(machine(10), announcement()))[0].frames == arrival.frames
}

test "a newcomer needn't wait for a repeat that was being held back" {
  var homes = with_my_peers([1])
  homes.now = start() + 1s
  expect reach(edit homes, presence()) == [1]
  homes.now += 100ms
  expect reach(edit homes, presence()) == []
  homes.now += 100ms
  _ = homes.join(2, 3)
  homes.now += 100ms
  expect reach(edit homes, presence()) == [1, 3]
  homes.now += 100ms
  expect reach(edit homes, presence()) == []
}

// Ann (.200) and Dee (.201) announce matches at 1 s, and I remove home 1 at 5 s. Returns the homes,
// and a copy of Ann's announcement.
fn without_ann() -> (Homes, Packet) {
  var homes = Homes.trio()
  for home in [u8(1), 3] {
    expect say(edit homes, home, announcement()).outcome == :answered(1)
  }

  homes.now = start() + 1s
  earlier = post(edit homes, 1, announcement())
  expect homes.exchange(earlier).outcome == :delivered
  expect say(edit homes, 3, announcement()).outcome == :delivered
  homes.now = start() + 5s
  homes.bridges[2].remove_peer(1)
  (homes, earlier)
}

fn matches_at(hosts: [u8]) -> Sent {
  frames = hosts.map(host => frame(alias(host), machine(10), announcement(host)))
  Sent { outcome: :answered(hosts.size), frames }
}

test "nothing passes between me and a home that I've removed" {
  var (homes, earlier) = without_ann()
  state = game.message(:state, "full speed")
  expect homes.bridges[2].peers() == [3]
  expect search(edit homes) == matches_at([201])
  expect homes.hear(2, frame(machine(10), alias(200), game.search())) == matches_at([])
  expect homes.receive(Packet { from: 1, to: 2, bytes: concat([[10, 10], state]) }) == stranger(1)
  expect homes.receive(Packet { from: 1, to: 2, bytes: clock_request() }) == stranger(1)
  expect homes.receive(earlier) == stranger(1)
  expect homes.hear(2, frame(machine(10), alias(200), state)) == stranger(1)
  expect reach(edit homes, chat()) == [3]
}

test "a removed home's player keeps her alias, and others can still name her" {
  var (homes, _) = without_ann()
  expect homes.hear(2, arp_request(machine(10), 200)).outcome == :answered(1)

  _ = homes.carry(1, broadcast(machine(10), presence()))  // Ann is .200 in Dee's home too.
  expect say(edit homes, 3, game.roster(3, [(ip(10), "Dee"), (ip(200), "Ann")]))
    == delivered(broadcast(alias(201), game.roster(3, [(ip(201), "Dee"), (ip(200), "Ann")])))
}

fn undated() -> Sent { Sent { outcome: :dropped(:unknown_clock) } }

test "a home can come back, but its earlier announcements can't" {
  var (homes, earlier) = without_ann()
  homes.now = start() + 5500ms
  while_away = post(edit homes, 1, game.announce(ip(10), "Titan", each(60, 0)))
  homes.now = start() + 6s
  _ = homes.join(2, 1)
  expect homes.bridges[2].peers() == [3, 1]
  for packet in [earlier, while_away, earlier] { expect homes.exchange(packet) == undated() }
  expect search(edit homes) == matches_at([201])

  homes.now = start() + 7s
  expect say(edit homes, 1, announcement()) == delivered(broadcast(alias(200), announcement(200)))
  expect homes.exchange(earlier) == undated()
  expect search(edit homes) == matches_at([201, 200])
}

// There are 65,536 epochs. A stamp from the future starts a new one, and so does being added.
test "an earlier announcement stays refused when its epoch comes round again" {
  var homes = with_my_peers([])
  homes.now += 1s
  _ = homes.join(2, 1)
  earlier = post(edit homes, 1, announcement())
  homes.now += each(0s, 5s)
  is_hostile = each(true, false)
  var epoch = u16(0)
  for turn in 0..1 << 16 {
    if is_hostile and turn > 0 {
      bytes = concat([[0, 2], epoch.be_bytes(), [u8(255); 6], earlier.bytes[10..]])
      epoch = homes.receive(Packet { ..earlier, bytes }).packets[0].bytes.load_be16(2)
    } else {
      homes.bridges[2].remove_peer(1)
      epoch = homes.add_peer(2, 1)[0].bytes.load_be16(2)
    }
  }

  expect epoch == earlier.bytes.load_be16(2)
  expect homes.exchange(earlier) == undated()
  homes.now += 2s
  expect say(edit homes, 1, announcement()).outcome == :delivered
}

test "a home that has restarted while it was away spends no announcement on comparing clocks" {
  var homes = Homes.trio()
  homes.bridges[2].remove_peer(1)
  _ = homes.join(2, 1)
  homes.now += 1m
  homes.bridges[2].remove_peer(1)
  homes.restart(Settings { ..trio_settings(1), run_id: each(1000, 77) })
  _ = homes.join(2, 1)
  expect say(edit homes, 1, announcement()).outcome == :delivered
  expect homes.carry(2, broadcast(machine(10), announcement()))[1].outcome == :delivered
}

test "a guest who comes back is told of a match that was being held back as a repeat" {
  var (homes, _) = without_ann()
  _ = homes.join(2, 1)
  expect say(edit homes, 1, announcement()).outcome == :delivered
  homes.bridges[2].remove_peer(1)
  _ = homes.join(2, 1)
  homes.now += 100ms
  expect say(edit homes, 1, announcement()).outcome == :delivered
}

test "another home's match and its packets on their way outlast a coming and going" {
  var (homes, _) = without_ann()
  on_the_way = [post(edit homes, 3, announcement()), post(edit homes, 3, chat())]
  homes.now += 1s
  _ = homes.join(2, 1)
  homes.bridges[2].remove_peer(1)
  expect search(edit homes) == matches_at([201])
  expect on_the_way.map(packet => homes.exchange(packet).outcome) == [:delivered, :delivered]
}
