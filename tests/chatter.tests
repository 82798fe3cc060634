import lanbridge { Settings }
import ../game
import ./helpers { Homes, Sent, alias, broadcast, frame, ip, machine, settings }

fn crosses(edit homes: Homes, host: u8, message: [u8]) -> Bool {
  sent = homes.hear(0, broadcast(machine(host), message))
  expect sent.packets.is_empty() == (sent.outcome is :throttled)
  sent.outcome is not :throttled
}

// Broadcasts a message every 100 ms for five seconds, and returns the ticks at which it crossed.
fn crossings(edit homes: Homes, message: [u8]) -> List<Int> {
  var ticks = List<Int>()
  for tick in 0..50 {
    if crosses(edit homes, 10, message) { ticks.push(tick) }
    homes.now += 100ms
  }

  ticks
}

fn chat(text: Str) -> List<u8> { game.message(:chat, text) }

test "a repeated broadcast crosses once in each interval" {
  var homes = Homes()
  expect crossings(edit homes, game.presence(ip(10), "Ann")) == [0, 20, 40]
}

test "an announcement is held for no more than a third of its lifetime" {
  var homes = Homes()
  homes.restart(Settings { ..settings(0), repeat_interval: 4s })
  expect crossings(edit homes, game.announce(ip(10), "Io", 3)) == [0, 10, 20, 30, 40]
  expect crossings(edit homes, game.announce(ip(10), "Io", 255)) == [0, 40]
}

test "a change crosses at once, even a change back" {
  var homes = Homes()
  for text in ["ready", "away", "ready"] { expect crosses(edit homes, 10, chat(text)) }
  expect not crosses(edit homes, 10, chat("ready"))
}

test "a flood is held to the rate, and silences nothing else" {
  var homes = Homes()
  for n in 0..50 { expect crosses(edit homes, 10, chat("{n}")) == (n < 10) }
  expect crosses(edit homes, 11, chat("9"))
  expect crosses(edit homes, 10, game.announce(ip(10), "Io"))

  // The last message was held back, so it's no repeat now.
  homes.now += 100ms
  expect crosses(edit homes, 10, chat("49"))
  expect not crosses(edit homes, 10, chat("50"))
}

test "searches, and messages for one player, are never throttled" {
  var homes = Homes()
  _ = homes.carry(1, broadcast(machine(10), chat("hi")))
  for _ in 0..50 {
    expect homes.hear(0, frame(machine(10), alias(200), chat("hi"))).outcome is :tunneled
    expect homes.hear(0, broadcast(machine(10), game.search())) == Sent { outcome: :answered(0) }
  }
}
