// The limits that README.md lists, and what happens at the edges of its rules. Ann is .10 in home
// 1, and I'm .5 in home 2.

import crc
import lanbridge { Bridge, Outcome, Player, Settings }
import ../frames { Ip, Station }
import ../game
import ./helpers {
  Homes, Packet, Sent, alias, ann, announcement, announcement_from, answer, answered, broadcast,
  chat, delivered, dropped, frame, greeting_from, ip, machine, pair_settings, presence, start,
}

test "two quick restarts cost one more announcement" {
  var homes = Homes.pair().in_step(), held_up = List<Packet>()
  for (restarted, run_id, announced) in [(1s, u16(5000), 2s), (2100ms, u16(9000), 3s)] {
    homes.now = start() + restarted
    homes.start_new_run(2, run_id)
    homes.now = start() + announced
    packet = homes.post(ann, announcement("{announced}"))
    sent = homes.receive(packet)
    expect sent.outcome == :dropped(:unknown_clock)
    held_up.extend(sent.packets)
  }

  homes.now = start() + 3500ms
  expect held_up.map(reply => homes.receive(reply).outcome) == [:noted, :noted]
  homes.now = start() + 4s
  expect homes.say(ann, announcement("Io")) == dropped(:unknown_clock)
  for title in ["Titan", "Rhea"] {
    homes.now += 1s
    expect homes.say(ann, announcement(title)) == announcement_from(200, title)
  }
}

test "a withdrawal that's lost after the host's bridge restarts leaves its match listed" {
  var homes = Homes.pair().in_step()
  homes.now = start() + 1s
  expect homes.say(ann, announcement("Io", 60)) == announcement_from(200, "Io", 60)
  homes.now = start() + 2s
  homes.start_new_run(1, 77)

  homes.now = start() + 3s
  sent = homes.hear(1, broadcast(machine(10), announcement("Io", 0)))
  expect sent.outcome == :dropped(:unknown_clock)
  expect sent.packets.map(packet => homes.exchange(packet)) == [Sent { outcome: :answered(1) }]

  homes.now = start() + 60s
  expect homes.search() == answered([answer(200, "Io", 60)])
  homes.now = start() + 61s
  expect homes.search() == answered([])
}

test "an announcement that shortens a lifetime can be throttled" {
  var homes = Homes.pair().in_step()
  homes.now = start() + 1s
  for n in 1..=10 {
    sent = homes.hear(1, broadcast(machine(10), announcement("{n}", 255)))
    expect sent.outcome == :tunneled
    _ = homes.exchange(sent.packets[0])
  }

  expect homes.hear(1, broadcast(machine(10), announcement("10", 1)))
    == Sent { outcome: :throttled }
  homes.now = start() + 200s
  expect homes.search() == answered([answer(200, "10", 255)])
}

test "unknown kinds share one allowance, and what a peer sends isn't throttled on arrival" {
  var homes = Homes.pair().in_step()
  homes.now = start() + 1s
  for n in 1..=11 {
    var message = chat("{n}")
    message[4] = if n % 2 == 1 { 8 } else { 99 }
    message.store_le32(0, crc.crc32(0, message[4..]))
    expect homes.hear(1, broadcast(machine(10), message)).outcome
      == if n <= 10 { Outcome.tunneled } else { Outcome.throttled }
  }

  sent = homes.hear(1, broadcast(machine(10), chat()))
  expect sent.outcome == :tunneled
  for _ in 0..100 {
    expect homes.receive(sent.packets[0]) == delivered(broadcast(alias(200), chat()))
  }
}

// The tag gives a priority of 5, and no VLAN.
fn with_priority_tag(untagged: [u8]) -> List<u8> {
  concat([untagged[..12], [0x81, 0x00, 0xa0, 0x00], untagged[12..]])
}

test "a frame with an 802.1Q tag is ignored, and doesn't show that its address is in use" {
  var homes = Homes.pair().in_step()
  for (home, host) in [(u8(1), u8(10)), (u8(2), u8(200))] {
    expect homes.hear(home, with_priority_tag(broadcast(machine(host), presence(host))))
      == Sent { outcome: :ignored }
  }

  expect homes.greet(ann) == greeting_from(200)
}

test "behind a repeater, a bridge with another pool tunnels a broadcast again" {
  var homes = Homes.staggered()
  var repeated = copy homes.greet(ann).frames[0]
  repeated[6..12].copy_from(machine(2).mac.be_bytes()[2..])
  expect homes.hear(0, repeated) == dropped(:sender_in_pool(ip(200)))
  expect homes.hear(2, repeated).outcome == :tunneled
}

// The reading takes 600 ms to reach Ann, so her stamps are that much early.
test "a short-lived match flickers over a very slow tunnel" {
  var homes = Homes.pair()
  request = homes.post(ann, announcement("Io", 2))
  homes.now = start() + 600ms
  reading = homes.receive(request).packets[0]
  homes.now = start() + 1200ms
  _ = homes.receive(reading)

  homes.now = start() + 2s
  first = homes.post(ann, announcement("Io", 2))
  homes.now = start() + 2600ms
  _ = homes.receive(first)
  homes.now = start() + 3s
  second = homes.post(ann, announcement("Io", 2))
  expect homes.search() == answered([answer(200, "Io", 2)])
  homes.now = start() + 3500ms
  expect homes.search() == answered([])
  homes.now = start() + 3600ms
  _ = homes.receive(second)
  expect homes.search() == answered([answer(200, "Io", 2)])
}

test "a start on a smaller network is accepted, and cuts off a player who's left outside it" {
  var homes = Homes.pair()
  hers = Settings {
    ..pair_settings(1),
    network: "192.168.0.0/23",
    first_alias: "192.168.0.200",
    last_alias: "192.168.0.250",
  }

  homes.restart(hers)
  homes = homes.in_step()
  expect homes.greet(ann) == greeting_from(200)
  homes.save_and_restart(Settings { ..hers, network: "192.168.0.0/24" })
  expect homes.carry(2, frame(machine(5), alias(200), chat()))
    == [dropped(:unknown_player(Player { home: 1, host: 266 }))]
  expect homes.hear(1, broadcast(machine(10), presence(10))) == dropped(:unknown_address(ip(10)))

  housemate = Station { mac: 1, ip: Ip(0xc0a8_000a) }
  expect homes.carry(1, broadcast(housemate, game.presence(housemate.ip, "hello")))
    == [greeting_from(201)]
}

test "a home that changes its network joins as a new home, and its old alias stays taken" {
  var homes = Homes.pair().in_step()
  expect homes.greet(ann) == greeting_from(200)
  hers = Settings {
    ..pair_settings(1),
    home: 4,
    network: "10.0.0.0/24",
    first_alias: "10.0.0.200",
    last_alias: "10.0.0.250",
  }

  homes.bridges.grow_to(5, Bridge(hers, homes.now))
  homes.bridges[2].remove_peer(1)
  _ = homes.join(2, 4)

  her_machine = Station { ..machine(10), ip: Ip(0x0a00_000a) }
  my_alias = Station { mac: 0x0243_5200_00c8, ip: Ip(0x0a00_00c8) }
  expect homes.carry(4, broadcast(her_machine, game.presence(her_machine.ip, "hello")))
    == [greeting_from(201)]
  expect homes.carry(2, frame(machine(5), alias(201), chat()))
    == [delivered(frame(my_alias, her_machine, chat()))]
  expect homes.hear(2, frame(machine(5), alias(200), chat())) == dropped(:not_a_peer(1))
  expect homes.bridges[2].charge_of(1) == 1 and homes.bridges[2].charge_of(4) == 1
}

test "once a home is added again, its earlier chat is delivered, but not its earlier withdrawal" {
  var homes = Homes.pair().in_step()
  homes.now = start() + 1s
  late_chat = homes.post(ann, chat())
  withdrawal = homes.post(ann, announcement("Io", 0))
  for _ in 0..2 {
    expect homes.exchange(withdrawal) == announcement_from(200, "Io", 0)
  }

  homes.now = start() + 2s
  homes.bridges[2].remove_peer(1)
  homes.now = start() + 3s
  _ = homes.join(2, 1)
  homes.now = start() + 4s
  expect homes.exchange(late_chat) == delivered(broadcast(alias(200), chat()))
  expect homes.exchange(withdrawal) == dropped(:unknown_clock)
}
