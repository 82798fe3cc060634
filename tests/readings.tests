// Readings of my clock that reach Ann's bridge late, or more than once. She's .10 in home 1, and
// I'm .5 in home 2.

import lanbridge { HomeId, Outcome, Settings }
import ../game
import ./helpers { Homes, Packet, alias, broadcast, frame, ip, machine, pair_settings, start }

// What my bridge did with an announcement. Its reply hasn't arrived yet.
data Arrival { outcome: Outcome, reply: Packet }

fn post(edit homes: Homes, title: Str, lifetime_seconds: u8 = 60) -> Arrival {
  announcement = game.announce(ip(10), title, lifetime_seconds)
  [sent] = homes.carry(1, broadcast(machine(10), announcement)) else panic("one packet")
  [reply] = sent.packets else panic("one reply")
  Arrival { outcome: sent.outcome, reply }
}

fn deliver(edit homes: Homes, reading: Packet) {
  expect homes.exchange([reading]).map(sent => sent.outcome) == [:noted]
}

fn announce(edit homes: Homes, title: Str, lifetime_seconds: u8 = 60) -> Outcome {
  arrival = post(edit homes, title, lifetime_seconds)
  deliver(edit homes, arrival.reply)
  arrival.outcome
}

fn search(edit homes: Homes) -> List<List<u8>> {
  homes.hear(2, broadcast(machine(5), game.search())).frames
}

fn answer(title: Str) -> List<u8> {
  frame(alias(200), machine(5), game.announce(ip(200), title, 60))
}

fn in_step() -> Homes {
  var homes = Homes.pair()
  expect announce(edit homes, "first") == :answered(1)
  homes
}

fn join(edit homes: Homes, home: HomeId) {
  packets = homes.add_peer(home, 3 - home)
  _ = homes.exchange(packets)
}

fn restart(edit homes: Homes, home: HomeId, run_id: u16) {
  homes.save_and_restart(Settings { ..pair_settings(home), run_id })
}

test "a reading from before our homes added each other again doesn't lose a withdrawal" {
  var homes = in_step()
  homes.now = start() + 1s
  late = post(edit homes, "Io").reply
  is_on_time = each(false, true)
  if is_on_time { deliver(edit homes, late) }

  homes.now = start() + 2s
  for home in [u8(1), 2] { homes.bridges[home].remove_peer(3 - home) }
  homes.now = start() + 3s
  for home in each([u8(1), 2], [u8(2), 1]) { join(edit homes, home) }
  homes.now = start() + 4s
  expect announce(edit homes, "Io") == :delivered

  homes.now = start() + 4500ms
  for _ in 0..if is_on_time { 3 } else { 1 } { deliver(edit homes, late) }
  homes.now = start() + 6s
  expect announce(edit homes, "Io", 0) == :delivered
  homes.now = start() + 7s
  expect search(edit homes).is_empty()
}

test "a reading from before my restart doesn't lose an announcement" {
  var homes = in_step()
  homes.now = start() + 1s
  late = post(edit homes, "Io").reply
  deliver(edit homes, late)

  homes.now = start() + 2s
  restart(edit homes, 2, each(77, 999, 1001, 40_000))
  homes.now = start() + 3s
  expect announce(edit homes, "Io") == :dropped(:unknown_clock)
  homes.now = start() + 4s
  expect announce(edit homes, "Io") == :delivered

  homes.now = start() + 4500ms
  deliver(edit homes, late)
  homes.now = start() + 6s
  expect announce(edit homes, "Titan") == :delivered
  homes.now = start() + 7s
  expect search(edit homes) == [answer("Titan")]
}
