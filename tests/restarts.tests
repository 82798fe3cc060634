// Starts from a save, with settings that have changed. Ann (.10) and Bob (.11) are in home 1, and
// I'm .5 in home 2.

import lanbridge { Settings }
import ../game
import ./helpers { Homes, Sent, alias, broadcast, delivered, ip, machine, trio_settings }

const ann: u8 = 10
const bob: u8 = 11

// Has a player in home 1 broadcast their presence, and returns what my bridge does with it.
fn greet(edit homes: Homes, host: u8) -> Sent {
  homes.now += 3s
  homes.carry(1, broadcast(machine(host), game.presence(ip(host), "hello")))[0]
}

fn greeting_from(host: u8) -> Sent {
  delivered(broadcast(alias(host), game.presence(ip(host), "hello")))
}

fn with_ann_and_bob() -> Homes {
  var homes = Homes.trio()
  expect greet(edit homes, ann) == greeting_from(200)
  expect greet(edit homes, bob) == greeting_from(201)
  homes
}

test "a start with another first alias is refused" {
  var homes = with_ann_and_bob()
  first_alias = "{ip(each(199, 201))}"
  expect homes.save_and_restart(Settings { ..trio_settings(2), first_alias }) fails _
}

test "a start on a network with another first address is refused, even with no saved players" {
  var homes = Homes.trio()
  (before, after) = each(("192.168.1.0/24", "192.168.0.0/23"), ("192.168.0.0/16", "192.168.1.0/24"))
  homes.restart(Settings { ..trio_settings(1), network: before })
  expect greet(edit homes, ann) == greeting_from(200)
  expect homes.save_and_restart(Settings { ..trio_settings(1), network: after }) fails _
}
