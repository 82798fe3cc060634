import codec
import lanbridge { Bridge, Player, Problem, Settings }
import ../frames { Ip, Station }
import ../game
import ./helpers {
  Homes, Packet, Sent, alias, broadcast, chat, delivered, dropped, frame, ip, machine, presence,
  staggered_settings, start, state,
}

// Each home has a player at .10, and has heard from the other two.
fn acquainted() -> Homes {
  var homes = Homes.staggered()
  for home in [u8(0), 1, 2] { _ = homes.carry(home, broadcast(machine(10), presence(10))) }

  homes
}

test "a broadcast reaches each other home from an alias, which is inside it too" {
  var homes = Homes.staggered()
  to = Station { ..frames.everyone, ip: each(frames.everyone.ip, ip(255)) }
  expect homes.carry(0, frame(machine(10), to, game.presence(ip(10), "Ann"))) == [
    delivered(broadcast(alias(210), game.presence(ip(210), "Ann"))),
    delivered(broadcast(alias(220), game.presence(ip(220), "Ann"))),
  ]
}

test "two players who have the same address can talk" {
  var homes = acquainted()
  expect homes.carry(1, frame(machine(10), alias(210), game.join(ip(10), ip(210), "Bo")))
    == [delivered(frame(alias(200), machine(10), game.join(ip(200), ip(10), "Bo")))]
}

test "a machine that takes over an address gets its messages, once it has spoken" {
  var homes = acquainted()
  successor = Station { mac: 0x0010_5a00_0777, ip: ip(10) }
  _ = homes.hear(
    0,
    each(
      frame(successor, alias(200), state()),
      broadcast(successor, game.search()),
      broadcast(successor, game.announce(ip(10), "Io")),
      broadcast(successor, presence(10)),  // This one is throttled.
    ),
  )

  expect homes.carry(1, frame(machine(10), alias(210), state()))
    == [delivered(frame(alias(200), successor, state()))]
}

test "a roster names the players of three homes as its reader knows them" {
  var homes = acquainted()
  sent = game.roster(3, [(ip(10), "Ann"), (ip(200), "Bo"), (Ip(0), ""), (ip(201), "Cy")])
  seen = game.roster(3, [(ip(210), "Ann"), (ip(10), "Bo"), (Ip(0), ""), (ip(211), "Cy")])
  expect homes.carry(0, frame(machine(10), alias(200), sent))
    == [delivered(frame(alias(210), machine(10), seen))]
}

test "the smallest and the largest message cross with two bytes of header" {
  var homes = acquainted()
  message = game.message(:state, List.filled(each(0, 1467), u8(7)))
  [packet] = homes.hear(0, frame(machine(10), alias(201), message)).packets else panic("one packet")
  expect packet == Packet { from: 0, to: 2, bytes: concat([[10, 10], message]) }
  expect homes.receive(packet) == delivered(frame(alias(220), machine(10), message))
}

test "a delivered broadcast isn't tunneled again, even by a second bridge with another pool" {
  var homes = Homes.staggered()
  echo = homes.carry(0, broadcast(machine(10), chat()))[0].frames[0]
  expect homes.hear(each(1, 2), echo) == Sent { outcome: :ignored }
}

test "local games and other programs stay at home" {
  var homes = acquainted()
  expect homes.hear(0, frame(machine(10), machine(11), state())) == Sent { outcome: :ignored }

  var other_port = frame(machine(10), each(alias(200), frames.everyone), state())
  other_port.store_be16(each(34, 36), 53)
  other_port.store_be16(40, 0)
  expect homes.hear(0, other_port) == Sent { outcome: :ignored }

  var ipv6 = broadcast(machine(10), state())
  ipv6.store_be16(12, 0x86dd)
  expect homes.hear(0, ipv6) == Sent { outcome: :ignored }
}

test "ARP is answered for aliases that are in use, and for nothing else" {
  var homes = acquainted()
  hex = "ffffffffffff00105a00000a0806000108000604000100105a00000ac0a8010a000000000000c0a801"
  asking = codec.from_hex(hex) else panic("that's hex")
  var reply = [u8(0); frames.max_size]
  size = frames.write_arp_reply(edit reply, owner: alias(201), asker: machine(10))
  expect homes.hear(0, asking + [201]) == Sent { outcome: :answered(1), frames: [reply[..size]] }
  expect homes.hear(0, asking + [each(202, 11)]) == Sent { outcome: :ignored }
}

test "a frame with an address that makes no sense here is dropped, with the reason" {
  var homes = acquainted()
  stranger = Station { mac: 1, ip: Ip(0x0a00_0001) }
  for (heard, problem) in [
    (broadcast(machine(200), state()), Problem.sender_in_pool(ip(200))),
    (broadcast(stranger, state()), Problem.unknown_address(stranger.ip)),
    (frame(machine(10), alias(205), state()), Problem.unknown_address(ip(205))),
    (
      broadcast(machine(10), game.presence(stranger.ip, "Ann")),
      Problem.unknown_address(stranger.ip),
    ),
    (broadcast(machine(10), "not a message"), Problem.damaged),
    (broadcast(machine(10), "tiny"), Problem.damaged),
    (copy broadcast(machine(10), state())[..50], Problem.damaged),
  ] {
    expect homes.hear(0, heard) == dropped(problem)
  }
}

test "a bad packet is dropped, with the reason, and its sender gets no alias" {
  var homes = Homes.staggered()
  for (from, bytes, problem) in [
    (7, concat([[10, 10], state()]), Problem.not_a_peer(7)),
    (0, concat([[10, 10], state()]), Problem.not_a_peer(0)),
    (1, concat([[10, 200], state()]), Problem.unknown_player(Player { home: 0, host: 200 })),
    (1, concat([[10, 10], state(), "!"]), Problem.damaged),
    (1, List<u8>(), Problem.damaged),
    (1, concat([[10, 10], game.message(:state, [u8(7); 1468])]), Problem.damaged),
  ] {
    expect homes.receive(Packet { from: u8(from), to: 0, bytes }) == dropped(problem)
  }

  expect homes.bridges[0].remote_players().is_empty()
}

test "when the pool is full, a newcomer is dropped and the others play on" {
  var homes = Homes.staggered()
  for host in 1..=10 { _ = homes.carry(1, broadcast(machine(u8(host)), state())) }
  expect homes.carry(1, broadcast(machine(11), state()))[0]
    == dropped(:pool_full(Player { home: 1, host: 11 }))
  expect homes.carry(0, frame(machine(5), alias(209), state()))
    == [delivered(frame(alias(210), machine(10), state()))]
}

test "a game goes on through a restart, with the same aliases" {
  var homes = acquainted()
  homes.restart(Settings {
    ..staggered_settings(0),
    remote_players: homes.bridges[0].remote_players(),
  })

  expect homes.bridges[0].address_of(Player { home: 2, host: 10 }) == ip(201)
  expect homes.carry(2, frame(machine(10), alias(220), state()))
    == [delivered(frame(alias(201), Station { ..frames.everyone, ip: ip(10) }, state()))]
}

test "nothing is sent to a home that isn't a peer" {
  var homes = Homes.staggered()
  homes.restart(Settings {
    ..staggered_settings(0),
    peers: [],
    remote_players: [Player { home: 2, host: 9 }],
  })

  expect homes.hear(0, frame(machine(10), alias(200), state())) == dropped(:not_a_peer(2))
  expect homes.hear(0, broadcast(machine(10), state())) == Sent { outcome: :ignored }
}

test "a home on a /8 plays with one on a /24" {
  var homes = Homes.staggered()
  homes.restart(Settings {
    ..staggered_settings(0),
    network: "10.0.0.0/8",
    first_alias: "10.9.0.0",
    last_alias: "10.9.0.255",
  })

  host = Station { mac: 1, ip: Ip(0x0aff_fffe) }
  guest = Station { mac: 0x0243_5209_0000, ip: Ip(0x0a09_0000) }
  _ = homes.carry(0, broadcast(host, game.presence(host.ip, "Ann")))
  expect homes.carry(1, frame(machine(10), alias(210), game.join(ip(10), ip(210), "Bo")))
    == [delivered(frame(guest, host, game.join(guest.ip, host.ip, "Bo")))]
}

test "a pool can be a single address, at either end of the network" {
  host = each(u8(1), u8(254))
  var homes = Homes.staggered()
  homes.restart(Settings {
    ..staggered_settings(0),
    first_alias: "{ip(host)}",
    last_alias: "{ip(host)}",
  })

  expect homes.carry(1, broadcast(machine(10), state()))[0]
    == delivered(broadcast(alias(host), state()))
}

test "bad settings are refused" {
  good = staggered_settings(0)
  for network in ["", "192.168.1.7/24", "fd00::/64", "192.0.0.0/7"] {
    expect Bridge(Settings { ..good, network }, start()) fails :network
  }

  for first_alias in ["", "192.168.1.0", "192.168.1.210", "10.0.0.1"] {
    expect Bridge(Settings { ..good, first_alias }, start()) fails :alias_pool
  }

  for last_alias in ["", "192.168.1.255"] {
    expect Bridge(Settings { ..good, last_alias }, start()) fails :alias_pool
  }

  expect Bridge(Settings { ..good, peers: [1, 0] }, start()) fails :peer(0)
  expect Bridge(Settings { ..good, peers: [1, 1] }, start()) fails :peer(1)

  too_many = List.filled_by(11, n => Player { home: 1, host: u32(n + 1) })
  for remote_players in [too_many, [too_many[0], too_many[0]], [Player { home: 0, host: 1 }]] {
    expect Bridge(Settings { ..good, remote_players }, start()) fails :remote_player(_)
  }
}

test "a message that names an impossible player is dropped whole" {
  var homes = acquainted()
  for (field, problem) in [
    (Ip(0x0100_0000), Problem.damaged),
    (Ip(0x0000_00c8), Problem.unknown_player(Player { home: 0, host: 200 })),
    (Ip(0x0000_0100), Problem.unknown_player(Player { home: 0, host: 256 })),
  ] {
    bytes = concat([[10, 10], game.join(Ip(0x0100_000a), field, "Bo")])
    expect homes.receive(Packet { from: 1, to: 0, bytes }) == dropped(problem)
  }
}

test "all 256 homes can have a player at the same address" {
  ids = List.filled_by(256, id => u8(id))
  wide = Settings {
    ..staggered_settings(0),
    network: "192.168.0.0/16",
    first_alias: "192.168.2.0",
    last_alias: "192.168.2.254",
  }

  bridges = ids.map(home => {
    Bridge(Settings { ..wide, home, peers: ids.filter(peer => peer != home) }, start())
  })

  var homes = Homes { bridges, now: start() }
  for home in ids {
    arrivals = homes.carry(home, broadcast(machine(10), presence(10)))
    expect arrivals.count(sent => sent.outcome is :delivered) == 255
  }

  for bridge in homes.bridges {
    expect Set.of(ids.filter_map(home => bridge.address_of(Player { home, host: 256 + 10 }))).size
      == 256
  }
}
