// Homes that join and leave during the evening. I'm .10 in home 2, Ann is .10 in home 1, and Dee is
// .10 in home 3.

import lanbridge { BadPeer, HomeId, Outcome, Settings }
import ../game
import ./helpers {
  Homes, Packet, Sent, alias, ann, announcement, announcement_from, answer, answered, arp_request,
  broadcast, chat, clock_request, dee, delivered, dropped, frame, ip, machine, presence, start,
  state, trio_settings,
}

fn with_my_peers(peers: List<HomeId>) -> Homes {
  var homes = Homes.trio()
  homes.restart(Settings { ..trio_settings(2), peers })
  homes
}

// Returns the homes that my broadcast is sent to, which are none if it's throttled.
fn reach(edit homes: Homes, message: [u8], host: u8 = 10) -> List<HomeId> {
  sent = homes.hear(2, broadcast(machine(host), message))
  expect sent.outcome == if sent.packets.is_empty() { Outcome.throttled } else { Outcome.tunneled }
  sent.packets.map(packet => packet.to)
}

test "a friend who turns up late is heard once her home is added" {
  var homes = with_my_peers([1])
  expect homes.say(ann, chat()) == delivered(broadcast(alias(200), chat()))
  expect homes.say(dee, presence(10)) == dropped(:not_a_peer(3))

  homes.now += 258ms
  [reading, request] = homes.add_peer(2, 3) else panic("two packets")
  expect reading.to == 3 and reading.bytes[..2] == [0, 1]
  expect reading.bytes[4..10] == [0, 0, 0, 0, 1, 2]
  expect request == Packet { from: 2, to: 3, bytes: concat([[0, 0], reading.bytes[2..10]]) }
  expect homes.bridges[2].peers() == [1, 3]
  expect homes.say(dee, chat()) == delivered(broadcast(alias(201), chat()))
}

test "a change of peers that makes no sense is refused, and changes and sends nothing" {
  var homes = with_my_peers([1]), sent = 0
  _ = homes.join(2, 3)
  expect reach(edit homes, presence(10)) == [1, 3]

  later = homes.now + 1h
  expect homes.bridges[2].add_peer(3, later, (_, _) => { sent += 1 }) fails :already_a_peer(3)
  expect homes.bridges[2].add_peer(2, later, (_, _) => { sent += 1 }) fails :this_home
  expect homes.bridges[2].remove_peer(4) fails :not_a_peer(4)
  expect homes.bridges[2].remove_peer(2) fails :not_a_peer(2)
  expect sent == 0 and homes.bridges[2].peers() == [1, 3]
  expect reach(edit homes, presence(10)) == []
}

expect "{BadPeer.already_a_peer(3)}" == "home 3 is already a peer"

test "two homes that have added each other spend no announcement on comparing clocks" {
  var homes = with_my_peers([])
  homes.restart(Settings { ..trio_settings(3), peers: [] })
  first = each(u8(2), u8(3))
  refusal = Outcome.dropped(:not_a_peer(first))
  homes.now = start() + 1s
  expect homes.join(first, 5 - first) == [refusal, refusal]
  homes.now = start() + 2s
  expect homes.join(5 - first, first) == [:noted, :answered(1)]

  homes.now = start() + each(2s, 3s)
  arrival = announcement_from(200, "Io", 60)
  expect homes.say(dee, announcement("Io", 60)) == arrival
  expect homes.search(searcher: 10).outcome == :answered(1)
  expect homes.carry(2, broadcast(machine(10), announcement("Io", 60)))[0].frames == arrival.frames
}

test "a newcomer needn't wait for a repeat that was being held back" {
  var homes = with_my_peers([1])
  homes.now = start() + 1s
  expect reach(edit homes, presence(10)) == [1]
  homes.now += 100ms
  expect reach(edit homes, presence(10)) == []
  homes.now += 100ms
  _ = homes.join(2, 3)
  homes.now += 100ms
  expect reach(edit homes, presence(10)) == [1, 3]
  homes.now += 100ms
  expect reach(edit homes, presence(10)) == []
}

// Ann (.200) and Dee (.201) announce matches at 1 s, and I remove home 1 at 5 s. Returns the homes,
// and a copy of Ann's announcement.
fn without_ann() -> (Homes, Packet) {
  var homes = Homes.trio()
  for speaker in [ann, dee] {
    expect homes.say(speaker, announcement("Io", 60)).outcome == :answered(1)
  }

  homes.now = start() + 1s
  earlier = homes.post(ann, announcement("Io", 60))
  expect homes.exchange(earlier).outcome == :delivered
  expect homes.say(dee, announcement("Io", 60)).outcome == :delivered
  homes.now = start() + 5s
  homes.bridges[2].remove_peer(1)
  (homes, earlier)
}

// What my search finds if the hosts with these aliases each have a match.
fn matches_at(hosts: [u8]) -> Sent {
  answered(hosts.map(host => answer(host, "Io", 60, searcher: 10)))
}

test "nothing passes between me and a home that I've removed" {
  var (homes, earlier) = without_ann()
  expect homes.bridges[2].peers() == [3]
  expect homes.search(searcher: 10) == matches_at([201])
  expect homes.hear(2, frame(machine(10), alias(200), game.search())) == matches_at([])
  expect homes.receive(Packet { from: 1, to: 2, bytes: concat([[10, 10], state()]) })
    == dropped(:not_a_peer(1))
  expect homes.receive(Packet { from: 1, to: 2, bytes: clock_request() }) == dropped(:not_a_peer(1))
  expect homes.receive(earlier) == dropped(:not_a_peer(1))
  expect homes.hear(2, frame(machine(10), alias(200), state())) == dropped(:not_a_peer(1))
  expect reach(edit homes, chat()) == [3]
}

test "a removed home's player keeps her alias, and others can still name her" {
  var (homes, _) = without_ann()
  expect homes.hear(2, arp_request(machine(10), 200)).outcome == :answered(1)

  _ = homes.carry(1, broadcast(machine(10), presence(10)))  // Ann is .200 in Dee's home too.
  expect homes.say(dee, game.roster(3, [(ip(10), "Dee"), (ip(200), "Ann")]))
    == delivered(broadcast(alias(201), game.roster(3, [(ip(201), "Dee"), (ip(200), "Ann")])))
}

test "a home can come back, but its earlier announcements can't" {
  var (homes, earlier) = without_ann()
  homes.now = start() + 5500ms
  while_away = homes.post(ann, announcement("Titan", each(60, 0)))
  homes.now = start() + 6s
  _ = homes.join(2, 1)
  expect homes.bridges[2].peers() == [3, 1]
  for packet in [earlier, while_away, earlier] {
    expect homes.exchange(packet) == dropped(:unknown_clock)
  }

  expect homes.search(searcher: 10) == matches_at([201])

  homes.now = start() + 7s
  expect homes.say(ann, announcement("Io", 60)) == announcement_from(200, "Io", 60)
  expect homes.exchange(earlier) == dropped(:unknown_clock)
  expect homes.search(searcher: 10) == matches_at([201, 200])
}

// There are 65,536 epochs. A stamp from the future starts a new one, and so does being added.
test "an earlier announcement stays refused when its epoch comes round again" {
  var homes = with_my_peers([])
  homes.now += 1s
  _ = homes.join(2, 1)
  earlier = homes.post(ann, announcement("Io", 60))
  homes.now += each(0s, 5s)
  is_hostile = each(true, false)
  var epoch = u16(0)
  for turn in 0..1 << 16 {
    if is_hostile and turn > 0 {
      bytes = concat([[0, 2], epoch.be_bytes(), [u8(255); 6], earlier.bytes[10..]])
      epoch = homes.receive(Packet { ..earlier, bytes }).packets[0].bytes.load_be16(2)
    } else {
      homes.bridges[2].remove_peer(1)
      epoch = homes.add_peer(2, 1)[0].bytes.load_be16(2)
    }
  }

  expect epoch == earlier.bytes.load_be16(2)
  expect homes.exchange(earlier) == dropped(:unknown_clock)
  homes.now += 2s
  expect homes.say(ann, announcement("Io", 60)).outcome == :delivered
}

test "a home that has restarted while it was away spends no announcement on comparing clocks" {
  var homes = Homes.trio()
  homes.bridges[2].remove_peer(1)
  _ = homes.join(2, 1)
  homes.now += 1m
  homes.bridges[2].remove_peer(1)
  homes.restart(Settings { ..trio_settings(1), run_id: each(1000, 77) })
  _ = homes.join(2, 1)
  expect homes.say(ann, announcement("Io", 60)).outcome == :delivered
  expect homes.carry(2, broadcast(machine(10), announcement("Io", 60)))[1].outcome == :delivered
}

test "a guest who comes back is told of a match that was being held back as a repeat" {
  var (homes, _) = without_ann()
  _ = homes.join(2, 1)
  expect homes.say(ann, announcement("Io", 60)).outcome == :delivered
  homes.bridges[2].remove_peer(1)
  _ = homes.join(2, 1)
  homes.now += 100ms
  expect homes.say(ann, announcement("Io", 60)).outcome == :delivered
}

test "another home's match and its packets on their way outlast a coming and going" {
  var (homes, _) = without_ann()
  on_the_way = [homes.post(dee, announcement("Io", 60)), homes.post(dee, chat())]
  homes.now += 1s
  _ = homes.join(2, 1)
  homes.bridges[2].remove_peer(1)
  expect homes.search(searcher: 10) == matches_at([201])
  expect on_the_way.map(packet => homes.exchange(packet).outcome) == [:delivered, :delivered]
}
