// Whose match a home may announce. Ann is .10 in home 1, I'm .5 in home 2, and Cy is .10 in home 3.

import lanbridge { HomeId, Settings }
import ../frames { Ip }
import ../game
import ./helpers { Homes, Sent, alias, broadcast, delivered, frame, ip, machine, trio_settings }

// Has a home's player broadcast a message a second later, and returns what my bridge does with it.
fn say(edit homes: Homes, home: HomeId, message: [u8]) -> Sent {
  homes.now += 1s
  packets = homes.hear(home, broadcast(machine(10), message)).packets
  arrivals = packets.map(packet => homes.exchange(packet))
  arrivals[packets.find_where(packet => packet.to == 2) else panic("none is for me")]
}

// Ann's match is listed in my home. In Cy's, she's .200 and I'm .201.
fn with_anns_match() -> Homes {
  var homes = Homes.trio()
  for home in [u8(1), 3] { _ = say(edit homes, home, game.announce(ip(10), "first")) }
  expect say(edit homes, 1, game.announce(ip(10), "Io", 60)).outcome == :delivered
  _ = homes.carry(2, broadcast(machine(5), game.presence(ip(5), "hello")))
  homes
}

test "a stranger can't withdraw or announce another home's match" {
  var homes = with_anns_match()
  for (host, lifetime) in [(ip(200), u8(0)), (ip(200), u8(60)), (ip(201), u8(60))] {
    expect say(edit homes, 3, game.announce(host, "Io", lifetime))
      == Sent { outcome: :dropped(:misrouted) }
  }

  expect homes.bridges[2].charge_of(3) == 0
  expect homes.hear(2, broadcast(machine(5), game.search())).frames
    == [frame(alias(200), machine(5), game.announce(ip(200), "Io", 60))]
  expect say(edit homes, 3, game.announce(ip(11), "Titan"))
    == delivered(broadcast(alias(201), game.announce(ip(202), "Titan")))
}

test "another home's host is the reason given, even if the stamp is bad too" {
  var homes = with_anns_match()
  homes.save_and_restart(Settings { ..trio_settings(2), run_id: 77 })
  expect say(edit homes, 3, game.announce(ip(200), "Io")) == Sent { outcome: :dropped(:misrouted) }
}

test "an announcement or a withdrawal may name nobody as its host" {
  var homes = with_anns_match()
  message = game.announce(Ip(0), "Titan", each(60, 0))
  expect say(edit homes, 3, message) == delivered(broadcast(alias(201), message))
}
