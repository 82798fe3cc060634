import lanbridge { Problem, Settings }
import random
import ../frames { Ip, Station }
import ../game
import ./helpers {
  Homes, Packet, Sent, alias, announcement, broadcast, chat, dropped, first_reading, frame, ip,
  machine, staggered_settings,
}

fn crosses(edit homes: Homes, host: u8, message: [u8]) -> Bool {
  sent = homes.hear(0, broadcast(machine(host), message))
  expect sent.packets.is_empty() == (sent.outcome is :throttled)
  sent.outcome is not :throttled
}

// Broadcasts a message every 100 ms for five seconds, and returns the ticks at which it crossed.
fn crossings(edit homes: Homes, message: [u8]) -> List<Int> {
  var ticks = List<Int>()
  for tick in 0..50 {
    if crosses(edit homes, 10, message) { ticks.push(tick) }
    homes.now += 100ms
  }

  ticks
}

test "a repeated broadcast crosses once in each interval" {
  var homes = Homes.staggered()
  expect crossings(edit homes, game.presence(ip(10), "Ann")) == [0, 20, 40]
}

test "an announcement is held for no more than a third of its lifetime" {
  var homes = Homes.staggered()
  homes.restart(Settings { ..staggered_settings(0), repeat_interval: 4s })
  expect crossings(edit homes, announcement("Io", 3)) == [0, 10, 20, 30, 40]
  expect crossings(edit homes, announcement("Io", 255)) == [0, 40]
}

test "a change crosses at once, even a change back" {
  var homes = Homes.staggered()
  for text in ["ready", "away", "ready"] { expect crosses(edit homes, 10, chat(text)) }
  expect not crosses(edit homes, 10, chat("ready"))
}

test "a flood is held to the rate, and silences nothing else" {
  var homes = Homes.staggered()
  for n in 0..50 { expect crosses(edit homes, 10, chat("{n}")) == (n < 10) }
  expect crosses(edit homes, 11, chat("9"))
  expect crosses(edit homes, 10, announcement("Io"))

  // The last message was held back, so it's no repeat now.
  homes.now += 100ms
  expect crosses(edit homes, 10, chat("49"))
  expect not crosses(edit homes, 10, chat("50"))
}

test "withdrawals can't be used to flood a tunnel" {
  var homes = Homes.staggered()
  for n in 0..50 {
    expect crosses(edit homes, 10, announcement("Io")) == (n < 5)
    expect crosses(edit homes, 10, announcement("Io", 0)) == (n < 5)
  }

  homes.now += 100ms
  expect crosses(edit homes, 10, announcement("Io"))
  for n in 0..50 {
    expect crosses(edit homes, 10, announcement("Io", 0)) == (n == 0)
  }
}

test "a broadcast that was dropped doesn't make the next one a repeat" {
  var homes = Homes.staggered()
  roster = broadcast(machine(10), game.roster(3, [(ip(10), "Ann"), (ip(200), "Bo")]))
  expect homes.hear(0, roster) == dropped(:unknown_address(ip(200)))
  _ = homes.carry(1, broadcast(machine(10), chat("hi")))
  expect homes.hear(0, roster).outcome == :tunneled
}

test "broadcasts that are dropped don't use up their sender's allowance" {
  var homes = Homes.staggered()
  for n in 0..10 {
    _ = homes.hear(0, broadcast(machine(10), game.presence(Ip(0x0a00_0001), "{n}")))
  }

  expect crosses(edit homes, 10, game.presence(ip(10), "Ann"))
}

test "searches, and messages for one player, are never throttled" {
  var homes = Homes.staggered()
  _ = homes.carry(1, broadcast(machine(10), chat("hi")))
  for _ in 0..50 {
    expect homes.hear(0, frame(machine(10), alias(200), chat("hi"))).outcome is :tunneled
    expect homes.search(searcher: 10) == Sent { outcome: :answered(0) }
  }
}

// A plain model of one machine's broadcasts of one kind. A broadcast costs 1,000 of `credit`, which
// is earned for each whole millisecond of `age`.
data Stream {
  credit: Int,
  age: Duration = 0s,
  last_message: List<u8> = [],
  since_last: Duration = 0s,
  last_lifetime: u8 = 0,
}

fn Stream.wait(edit self, time: Duration, rate: Int) {
  @credit = min(@credit + ((@age + time).ms() - @age.ms()) * rate, 1000 * rate)
  @age += time
  @since_last += time
}

fn Stream.lets_through(edit self, message: [u8], repeat_interval: Duration) -> Bool {
  is_running_out = message[4] == 2 and @since_last >= 1s * Int(message[6]) / 3
  is_repeat = @last_message == message and @since_last < repeat_interval and not is_running_out
  lifetime = if message[4] == 2 { message[6] } else { 0 }
  is_free = @credit < 1000 and lifetime == 0 and @last_lifetime > 0
  if is_repeat or (@credit < 1000 and not is_free) { return false }
  credit = if is_free { @credit } else { @credit - 1000 }
  self = Stream { credit, age: @age, last_message: message, last_lifetime: lifetime }
  true
}

test "throttling agrees with a plain model" (seed: u64) {
  var rng = random.new(seed)
  var homes = Homes.staggered()
  var model = Map<(Int, u8), Stream>()
  var run_id = 0
  rate = [0, 1, 3, 20][rng.below(4)]
  repeat_interval = [0s, 500ms, 2s, 1m][rng.below(4)]
  homes.restart(Settings {
    ..staggered_settings(0),
    network: "192.168.0.0/16",
    repeat_interval,
    broadcasts_per_second: u16(rate),
  })

  var peers: List<u8> = [1, 2]
  for step in 0..1000 {
    if step == 0 or rng.below(20) == 0 {
      // A peer's reading changes nothing, unless the peer has restarted and lost its listings.
      has_restarted = step == 0 or rng.below(2) == 0
      if has_restarted { run_id += 1 }
      bytes = first_reading(u16(run_id))
      expect homes.receive(Packet { from: 1, to: 0, bytes }) == Sent { outcome: :noted }
      for (_, code), edit stream in model {
        if has_restarted and code == 2 { stream.last_message.clear() }
      }
    }

    // A new peer makes nothing a repeat, and earns nobody any allowance.
    if rng.below(100) == 0 {
      peers.push(u8(peers.size + 1))
      _ = homes.add_peer(0, u8(peers.size))
      for _, edit stream in model { stream.last_message.clear() }
    }

    time = [0s, 0s, 1us, 10ms, 50ms, 333_333us][rng.below(6)]
    homes.now += time
    for _, edit stream in model { stream.wait(time, rate) }

    // The two machines' addresses end in the same byte.
    host = rng.below(2)
    sender = Station { mac: 1, ip: Ip(u32(0xc0a8_010a + 256 * host)) }
    text = "{rng.below(4) / 3} and the same ending"
    message = match rng.below(3) {
      0 => game.announce(sender.ip, "Io", [u8(0), 1, 9, 9][rng.below(4)])
      1 => game.presence(sender.ip, text)
      else => chat(text)
    }

    // What can't cross is dropped, and the model never hears of it.
    if rng.below(5) == 0 {
      stranger = Ip(0x0a00_0001)
      (bad, problem) = match rng.below(3) {
        0 => (game.announce(stranger, "Io", u8(rng.below(2))), Problem.unknown_address(stranger))
        1 => (game.presence(stranger, text), Problem.unknown_address(stranger))
        else => (message + [0], Problem.damaged)
      }

      expect homes.hear(0, broadcast(sender, bad)) == dropped(problem)
    }

    edit stream = model.get_or_insert((host, message[4]), Stream { credit: 1000 * rate })
    sent = homes.hear(0, broadcast(sender, message))
    if stream.lets_through(message, repeat_interval) {
      expect sent.outcome is :tunneled and sent.packets.map(packet => packet.to) == peers
    } else {
      expect sent == Sent { outcome: :throttled }
    }
  }
}
