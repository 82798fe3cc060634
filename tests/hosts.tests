// Whose match a home may announce. Ann is in home 1, I'm .5 in home 2, and Dee is in home 3.

import lanbridge { Settings }
import ../frames { Ip }
import ../game
import ./helpers {
  Homes, alias, ann, announcement, answer, answered, broadcast, dee, delivered, dropped, ip,
  machine, presence, trio_settings,
}

// Ann's match is listed in my home. In Dee's, she's .200 and I'm .201.
fn with_anns_match() -> Homes {
  var homes = Homes.trio()
  for speaker in [ann, dee] { _ = homes.say(speaker, announcement("first")) }
  homes.now += 1s
  expect homes.say(ann, announcement("Io", 60)).outcome == :delivered
  _ = homes.carry(1, broadcast(machine(10), presence(10)))
  _ = homes.carry(2, broadcast(machine(5), presence(5)))
  homes.now += 1s
  homes
}

test "a stranger can't withdraw or announce another home's match" {
  var homes = with_anns_match()
  for (host, lifetime) in [(ip(200), u8(0)), (ip(200), u8(60)), (ip(201), u8(60))] {
    expect homes.say(dee, game.announce(host, "Io", lifetime)) == dropped(:misrouted)
  }

  expect homes.bridges[2].charge_of(3) == 0
  expect homes.search() == answered([answer(200, "Io", 60)])
  expect homes.say(dee, game.announce(ip(11), "Titan"))
    == delivered(broadcast(alias(201), game.announce(ip(202), "Titan")))
}

test "another home's host is the reason given, even if the stamp is bad too" {
  var homes = with_anns_match()
  homes.save_and_restart(Settings { ..trio_settings(2), run_id: 77 })
  expect homes.say(dee, game.announce(ip(200), "Io")) == dropped(:misrouted)
}

test "an announcement or a withdrawal may name nobody as its host" {
  var homes = with_anns_match()
  message = game.announce(Ip(0), "Titan", each(60, 0))
  expect homes.say(dee, message) == delivered(broadcast(alias(201), message))
}
