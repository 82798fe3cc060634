// Starts from a save, with settings that have changed. Ann (.10) and Bob (.11) are in home 1, and
// I'm .5 in home 2.

import lanbridge { BadSettings, Bridge, HomeId, Settings }
import ../frames { Ip, Station }
import ../game
import ./helpers {
  Homes, alias, ann, arp_request, bob, broadcast, chat, delivered, frame, greeting_from, ip,
  machine, trio_settings,
}

fn with_ann_and_bob() -> Homes {
  var homes = Homes.trio()
  expect homes.greet(ann) == greeting_from(200)
  expect homes.greet(bob) == greeting_from(201)
  homes.now += 3s
  homes
}

// Why a bridge wouldn't start from a home's save.
fn refusal_to_start(homes: Homes, home: HomeId, changed: Settings) -> BadSettings? {
  _ = Bridge(homes.with_save(home, changed), homes.now) catch reason { return reason }
  none
}

test "a start with another first alias is refused" {
  homes = each(with_ann_and_bob(), Homes.trio())
  first_alias = "{ip(each(199, 201, 251))}"
  expect refusal_to_start(homes, 2, Settings { ..trio_settings(2), first_alias })
    == :changed_first_alias(ip(200))
}

test "a start with another last alias and share keeps every alias" {
  var homes = with_ann_and_bob()
  homes.save_and_restart(Settings { ..trio_settings(2), last_alias: "{ip(254)}", share: 1 })
  expect homes.greet(bob) == greeting_from(201)
  expect homes.greet(ann) == greeting_from(200)
}

test "a start on a network with another first address is refused, even with no saved players" {
  var homes = Homes.trio()
  (before, after, saved) = each(
    ("192.168.1.0/24", "192.168.0.0/23", ip(0)),
    ("192.168.0.0/16", "192.168.1.0/24", Ip(0xc0a8_0000)),
  )

  homes.restart(Settings { ..trio_settings(1), network: before })
  expect homes.greet(ann) == greeting_from(200)
  expect refusal_to_start(homes, 1, Settings { ..trio_settings(1), network: after })
    == :changed_network(saved)
}

// Home 2 is also one of the peers, and the pool is outside 10.0.0.0/8.
test "a refusal gives the home id first, then the network, and then any other fault" {
  homes = Homes.trio()
  network = each("192.168.0.0/23", "10.0.0.0/8")
  moved = Settings { ..trio_settings(1), network, first_alias: "{ip(each(200, 199))}" }
  expect refusal_to_start(homes, 1, Settings { ..moved, home: each(4, 2) }) == :changed_home(1)
  expect refusal_to_start(homes, 1, moved) == :changed_network(ip(0))
}

test "text that's no network or address is refused as it is without a save" {
  homes = Homes.trio()
  expect refusal_to_start(homes, 1, Settings { ..trio_settings(1), network: "soon" }) == :network
  expect refusal_to_start(homes, 1, Settings { ..trio_settings(1), first_alias: "soon" })
    == :alias_pool
}

expect "{BadSettings.changed_first_alias(ip(200))}"
  == "the first alias has to be 192.168.1.200, as it was in the save"

test "a network can be resized if it keeps its first address" {
  var homes = Homes.trio()
  hers = Settings {
    ..trio_settings(1),
    network: "192.168.0.0/24",
    first_alias: "192.168.0.200",
    last_alias: "192.168.0.250",
  }

  her_machine = Station { ..machine(10), ip: Ip(0xc0a8_000a) }
  greeting = broadcast(her_machine, game.presence(her_machine.ip, "hello"))
  homes.restart(hers)
  expect homes.carry(1, greeting)[0] == greeting_from(200)
  homes.save_and_restart(Settings { ..hers, network: "192.168.0.0/23" })
  expect homes.carry(1, greeting)[0] == greeting_from(200)

  my_alias = Station { mac: 0x0243_52a8_00c8, ip: Ip(0xc0a8_00c8) }
  expect homes.carry(2, frame(machine(5), alias(200), chat()))
    == [delivered(frame(my_alias, her_machine, chat()))]
}

// A television was heard at .200. Returns my settings, with the whole save.
fn save_with_a_television() -> Settings {
  var homes = Homes.trio()
  _ = homes.hear(2, arp_request(machine(200), 1))
  expect homes.greet(ann) == greeting_from(201)
  expect homes.greet(bob) == greeting_from(202)
  homes.with_save(2, trio_settings(2))
}

test "a whole save keeps every alias, and so does an older version's" {
  var homes = Homes.trio()
  saved = save_with_a_television()
  homes.restart(each(saved, Settings { ..saved, layout: none }))
  expect homes.greet(bob) == greeting_from(202)
  expect homes.greet(ann) == greeting_from(201)
}

test "a save whose players or passed-over addresses have been lost or mixed up is refused" {
  var homes = Homes.trio()
  saved = save_with_a_television()
  for damaged in [
    Settings { ..saved, passed_over: [] },
    Settings { ..saved, passed_over: [ip(201)] },
    Settings { ..saved, remote_players: saved.remote_players.reversed() },
    Settings { ..saved, remote_players: [], charged_to: [] },
  ] {
    expect homes.restart(damaged) fails :changed_aliases
  }
}

test "an older version's save can't be checked, and starts as it did" {
  var homes = with_ann_and_bob()
  saved = homes.with_save(2, Settings { ..trio_settings(2), first_alias: "{ip(199)}" })
  homes.restart(Settings { ..saved, layout: none })
  expect homes.greet(bob) == greeting_from(200)
}
