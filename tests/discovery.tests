// Ann hosts a match at .10 in home 1, and I'm .5 in home 0, where she's .200.

import lanbridge { Settings }
import random
import ../frames
import ../game
import ./helpers {
  Homes, Packet, Sent, alias, ann, announcement, announcement_from, answer, answered, broadcast,
  chat, clock_request, dropped, first_reading, frame, ip, machine, staggered_settings, start,
}

// Has Ann announce a match, and delivers it to me unless it's throttled.
fn announce_unless_throttled(edit homes: Homes, title: Str, lifetime_seconds: u8) {
  sent = homes.hear(1, broadcast(machine(10), announcement(title, lifetime_seconds)))
  for packet in sent.packets {
    if packet.to == 0 { _ = homes.exchange(packet) }
  }
}

test "the first announcement fetches the peer's clock, and the next one crosses" {
  var homes = Homes.staggered()
  sent = homes.hear(1, broadcast(machine(10), announcement("Io")))
  expect sent.outcome == :dropped(:unknown_clock)
  _ = homes.exchange(sent.packets[0])
  homes.now += 1s
  expect homes.say(ann, announcement("Io")) == announcement_from(200, "Io")
}

test "time in the tunnel counts against an announcement" {
  var homes = Homes.staggered().in_step()
  packet = homes.post(ann, announcement("Io"))
  homes.now += 8999ms
  expect homes.exchange(packet) == announcement_from(200, "Io")
  homes.now += 1ms
  expect homes.exchange(packet) == Sent { outcome: :noted }
}

// This is the worst case that stamps allow for: the tunnel takes no time, the reading is exact, it
// arrives anywhere in one of home 1's milliseconds, and home 0's clock is 0.1% slower.
test "a match never outlives its announcement, even by a slow clock" {
  arrived = start() + each(0us, 1us, 500us, 999us)
  passed = each(0us, 1us, 999us, 1ms, 1001us, 999_001us, 1s, 1_000_001us, 1h)
  var homes = Homes.staggered()
  reading = homes.receive(Packet { from: 1, to: 0, bytes: clock_request() }).packets[0]
  homes.now = arrived
  expect homes.receive(reading) == Sent { outcome: :noted }
  homes.now = arrived + passed
  packet = homes.post(ann, announcement("Io"))

  homes.now = start() + passed - passed / 1000
  expect homes.receive(packet).outcome is :delivered
  homes.now += 9s
  expect homes.search() == answered([])
}

test "a home that isn't a peer can't list a match, set a clock or read one" {
  var homes = Homes.staggered().in_step()
  stranger = each(u8(0), u8(7), u8(255))
  stamped = homes.post(ann, announcement("Io")).bytes
  for bytes in [stamped, first_reading(1000), clock_request()] {
    expect homes.receive(Packet { from: stranger, to: 0, bytes }) == dropped(:not_a_peer(stranger))
  }

  expect homes.bridges[0].remote_players().is_empty() and homes.search() == answered([])
}

test "a damaged announcement lists nothing" {
  var homes = Homes.staggered().in_step()
  packet = homes.post(ann, announcement("Io"))
  expect homes.receive(Packet { ..packet, bytes: packet.bytes + [0] }) == dropped(:damaged)
  expect homes.search() == answered([])
}

test "a late announcement can't undo a withdrawal, even one from the same instant" {
  var homes = Homes.staggered().in_step()
  late = homes.post(ann, announcement("Io"))
  homes.now += each(0s, 1s)
  expect homes.say(ann, announcement("Io", 0)) == announcement_from(200, "Io", 0)
  expect homes.exchange(late) == dropped(:outdated)
}

test "a reading that comes late doesn't make a withdrawal look old" {
  var homes = Homes.staggered().in_step()
  late = homes.receive(Packet { from: 1, to: 0, bytes: clock_request() }).packets[0]
  homes.now += 5s
  expect homes.say(ann, announcement("Io")) == announcement_from(200, "Io")
  expect homes.receive(late) == Sent { outcome: :noted }
  expect homes.say(ann, announcement("Io", 0)) == announcement_from(200, "Io", 0)
  expect homes.search() == answered([])
}

test "stamps keep up with the receiver's clock for a whole day" {
  var homes = Homes.staggered().in_step()
  for _ in 0..24 * 60 {
    homes.now += 1m
    expect homes.say(ann, announcement("Io")) == announcement_from(200, "Io")
  }

  homes.now += 8900ms
  expect homes.search() == answered([answer(200, "Io")])
}

test "after hours with no match, a new one is listed by its second announcement, and stays listed" {
  var homes = Homes.staggered().in_step()
  homes.now += each(2h, 24h)
  for tick in 0..50 {
    if tick % 10 == 0 { announce_unless_throttled(edit homes, "Io", 9) }
    if tick >= 10 { expect homes.search() == answered([answer(200, "Io")]) }
    homes.now += 100ms
  }
}

// The host announces each second, so a lifetime of one second would leave gaps at home too.
test "with no loss, a match stays listed from its second announcement on" (seed: u64) {
  var rng = random.new(seed), homes = Homes.staggered()
  homes.restart(Settings { ..staggered_settings(1), repeat_interval: [0s, 2s, 1m][rng.below(3)] })
  for _ in 0..5 {
    lifetime = [u8(2), 3, 4, 9, 30][rng.below(5)]

    // The silence before each match costs its first stamp up to twice the lifetime.
    homes.now += 1m + 1s * rng.below(2000 * Int(lifetime))
    for second in 0..2 * Int(lifetime) {
      announce_unless_throttled(edit homes, "Io", lifetime)
      homes.now += 999ms
      if second > 0 {
        expect homes.search() == answered([answer(200, "Io", lifetime)])
      }

      homes.now += 1ms
    }
  }
}

test "a bridge that restarts refuses old stamps, and is soon back in step" {
  var homes = Homes.staggered().in_step()
  homes.now += 1m
  homes.restart(Settings { ..staggered_settings(0), run_id: each(1000, 77) })
  expect homes.say(ann, announcement("Io")) == dropped(:unknown_clock)
  homes.now += 1s
  expect homes.say(ann, announcement("Io")) == announcement_from(200, "Io")
}

test "an announcement from before a restart isn't taken for a new one" {
  var homes = Homes.staggered().in_step()
  packet = homes.post(ann, announcement("Io"))
  homes.now += 1h
  homes.restart(Settings { ..staggered_settings(0), run_id: 77 })
  expect homes.exchange(packet) == dropped(:unknown_clock)
}

test "an announcement only crosses with a stamp, and nothing else does" {
  var homes = Homes.staggered().in_step()
  misrouted = dropped(:misrouted)
  stamped = homes.post(ann, announcement("Io"))
  _ = homes.exchange(stamped)
  expect homes.hear(0, frame(machine(5), alias(200), game.announce(ip(5), "Io"))) == misrouted
  for bytes in [concat([[10, 0], stamped.bytes[11..]]), concat([stamped.bytes[..11], chat()])] {
    expect homes.receive(Packet { ..stamped, bytes }) == misrouted
  }
}

test "a search is answered in the same call, until the moment that the announcement expires" {
  var homes = Homes.staggered().in_step()
  lifetime = u8(each(1..=255))
  expect homes.search() == answered([])
  _ = homes.say(ann, announcement("Io", lifetime))
  homes.now += 1s * Int(lifetime) - 1us
  expect homes.search() == answered([answer(200, "Io", lifetime)])
  homes.now += 1us
  expect homes.search() == answered([])
}

test "an expired match stays expired, whatever time the caller brings" {
  var homes = Homes.staggered().in_step()
  _ = homes.say(ann, announcement("Io"))
  fresh = homes.now
  for time in [fresh + 9s, fresh, MonotonicTime.distant_past(), MonotonicTime.distant_future()] {
    homes.now = time
    expect homes.search() == answered([])
  }
}

test "neither a repeated packet nor an echoed answer prolongs a match" {
  var homes = Homes.staggered().in_step()
  packet = homes.post(ann, announcement("Io"))
  _ = homes.exchange(packet)
  homes.now += 8s
  _ = homes.exchange(packet)
  echo = homes.search().frames[0]
  expect homes.hear(0, echo) == Sent { outcome: :ignored }
  homes.now += 1s
  expect homes.search() == answered([])
}

test "a host's latest announcement is the answer, and a withdrawal ends it" {
  var homes = Homes.staggered().in_step()
  _ = homes.say(ann, announcement("Io"))
  homes.now += 1s
  _ = homes.say(ann, announcement("Titan", 20))
  expect homes.search() == answered([answer(200, "Titan", 20)])
  _ = homes.say(ann, announcement("Titan", 0))
  expect homes.search() == answered([])
}

test "guests hear a withdrawal, and it goes no further" {
  var homes = Homes.staggered().in_step()
  homes.now += 1s
  _ = homes.say(ann, announcement("Io", 60))
  homes.now += 4s
  sent = homes.say(ann, announcement("Io", 0))
  expect sent == announcement_from(200, "Io", 0)
  expect homes.hear(0, sent.frames[0]) == Sent { outcome: :ignored }
  expect homes.search() == answered([])
}

test "guests hear a withdrawal of a match that was never listed, however late it comes" {
  var homes = Homes.staggered().in_step()
  withdrawal = homes.post(ann, announcement("Io", 0))
  homes.now += each(0s, 1h)
  expect homes.exchange(withdrawal) == announcement_from(200, "Io", 0)
  expect homes.search() == answered([])
}

test "guests don't hear a withdrawal that a new announcement has overtaken" {
  var homes = Homes.staggered().in_step()
  homes.now += 1s
  _ = homes.say(ann, announcement("Io", 60))
  homes.now += 4s
  late = homes.post(ann, announcement("Io", 0))
  homes.now += 2s
  _ = homes.say(ann, announcement("Io", 60))
  homes.now += 1s
  expect homes.exchange(late) == dropped(:outdated)
  expect homes.search() == answered([answer(200, "Io", 60)])
}

test "guests don't hear a withdrawal that can't be dated" {
  var homes = Homes.staggered().in_step()
  homes.now += 1m
  homes.restart(Settings { ..staggered_settings(0), run_id: each(1000, 77) })
  expect homes.say(ann, announcement("Io", 0)) == dropped(:unknown_clock)
}

test "guests don't hear an announcement that expired in the tunnel" {
  var homes = Homes.staggered().in_step()
  late = homes.post(ann, announcement("Io", 2))
  homes.now += 3s
  expect homes.exchange(late) == Sent { outcome: :noted }
  expect homes.search() == answered([])
}

test "a withdrawal ends a match, even if its host has no allowance left" {
  var homes = Homes.staggered()
  homes.restart(Settings { ..staggered_settings(1), broadcasts_per_second: 1 })
  for _ in 0..2 {
    homes.now += 1s
    _ = homes.say(ann, announcement("Io", 255))
  }

  homes.now += 500ms
  expect homes.search() == answered([answer(200, "Io", 255)])
  _ = homes.carry(1, broadcast(machine(10), announcement("Io", 0)))
  expect homes.search() == answered([])
}

test "with no loss, a match that's withdrawn is gone, whatever came before" (seed: u64) {
  var rng = random.new(seed), homes = Homes.staggered()
  homes.restart(Settings {
    ..staggered_settings(1),
    repeat_interval: [0s, 2s, 1m][rng.below(3)],
    broadcasts_per_second: [u16(1), 2, 10][rng.below(3)],
  })

  for _ in 0..200 {
    homes.now += [0s, 1ms, 10ms, 300ms][rng.below(4)]
    lifetime = [u8(0), 1, 9, 255][rng.below(4)]
    announce_unless_throttled(edit homes, "{rng.below(2)}", lifetime)
    if lifetime == 0 { expect homes.search() == answered([]) }

    // This looks like a restart of home 2, so home 1 forgets what it has announced.
    if rng.below(10) == 0 {
      bytes = first_reading(u16(rng.below(1 << 16)))
      _ = homes.receive(Packet { from: 2, to: 1, bytes })
    }
  }
}

test "a search finds each match of its own version, or just that of the host it's sent to" {
  var homes = Homes.staggered().in_step()
  for (host, version) in [(u8(10), u8(1)), (u8(11), u8(2)), (u8(12), u8(1))] {
    _ = homes.carry(1, broadcast(machine(host), game.announce(ip(host), "Io", version: version)))
  }

  expect homes.search() == answered([answer(200, "Io"), answer(202, "Io")])
  expect homes.hear(0, frame(machine(5), alias(202), game.search()))
    == answered([answer(202, "Io")])
}

test "a search that comes through a tunnel is dropped" {
  var homes = Homes.staggered()
  expect homes.receive(Packet { from: 1, to: 0, bytes: concat([[10, 0], game.search()]) })
    == dropped(:misrouted)
}

test "a live match stays listed for an hour, though every other packet is lost" {
  var homes = Homes.staggered().in_step(), tunneled = 0
  repeated = broadcast(machine(10), announcement("Io"))
  for _ in 0..3600 {
    if homes.hear(1, repeated).packets.first() is some(packet) {
      if tunneled % 2 == 0 { _ = homes.exchange(packet) }
      tunneled += 1
    }

    homes.now += 1s
    expect homes.search() == answered([answer(200, "Io")])
  }

  expect tunneled == 1800
}

// Home 2's clock gains 3%, as one can while it's being corrected.
test "one home's fast clock doesn't hide another home's match" {
  var homes = Homes.staggered().in_step()
  for second in 0..60 {
    now = start() + 1s * second
    homes.now = now + 30ms * second
    for packet in homes.hear(2, broadcast(machine(10), announcement("Titan"))).packets {
      if packet.to != 0 { continue }
      homes.now = now
      reply = homes.receive(packet).packets[0]
      homes.now = now + 30ms * second
      _ = homes.receive(reply)
    }

    homes.now = now + 500ms
    announce_unless_throttled(edit homes, "Io", 9)
    expect homes.search().frames.has(answer(200, "Io"))
  }
}

test "the largest announcement crosses from the largest network" {
  var homes = Homes.staggered()
  homes.restart(Settings { ..staggered_settings(1), network: "192.0.0.0/8" })
  title = "x".repeat(1461)
  _ = homes.say(ann, announcement(title))
  packet = homes.post(ann, announcement(title))
  expect packet.bytes.size == lanbridge.max_packet_size
  _ = homes.exchange(packet)
  expect homes.search() == answered([answer(200, title)])
}
