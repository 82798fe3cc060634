// Extending home 2's pool, which starts as .100 to .101. I'm .10 there. Ann (.10), Bob (.11) and Cy
// (.12) are in home 1, and Dee (.10) is in home 3.

import lanbridge { BadLastAlias, Player, Settings }
import ../frames { Ip, Station }
import ../game
import ./helpers {
  Homes, Sent, alias, ann, announcement, answer, answered, arp_request, bob, broadcast, chat, cy,
  dee, delivered, dropped, frame, greeting_from, ip, machine, presence, start, state, trio_settings,
}

fn pool_up_to(last: u8) -> Settings {
  Settings { ..trio_settings(2), first_alias: "{ip(100)}", last_alias: "{ip(last)}" }
}

fn homes_with(mine: Settings = pool_up_to(101)) -> Homes {
  var homes = Homes.trio()
  homes.restart(mine)
  homes
}

// Cy is turned away, and time moves on so that he can greet me again.
fn fill_pool(edit homes: Homes) {
  expect homes.greet(ann) == greeting_from(100)
  expect homes.greet(bob) == greeting_from(101)
  expect homes.greet(cy) == dropped(:pool_full(cy))
  homes.now += 3s
}

// The pool was full, and has been extended to .103 for Cy and Dee.
fn with_four_guests() -> Homes {
  var homes = homes_with()
  fill_pool(edit homes)
  expect homes.extend_pool(2, ip(103)) is none
  expect homes.greet(cy) == greeting_from(102)
  expect homes.greet(dee) == greeting_from(103)
  homes
}

test "a full pool that's extended takes newcomers, until it's full again" {
  var homes = with_four_guests()
  fifth = Player { home: 1, host: 13 }
  expect homes.greet(fifth) == dropped(:pool_full(fifth))
  expect homes.say(ann, chat()) == delivered(broadcast(alias(100), chat()))
}

test "an empty pool can be extended, and extended again" {
  var homes = homes_with()
  expect homes.extend_pool(2, ip(102)) is none
  expect homes.extend_pool(2, ip(110)) is none
  for at, player in [ann, bob, cy, dee] {
    expect homes.greet(player) == greeting_from(u8(100 + at))
  }

  expect homes.extend_pool(2, ip(105)) == :not_above_the_pool(ip(105))
}

test "a last alias that makes no sense is refused with the reason, and changes nothing" {
  var homes = homes_with()
  for host in [u8(101), 99] {
    expect homes.extend_pool(2, ip(host)) == :not_above_the_pool(ip(host))
  }

  for outside in [ip(255), Ip(0xc0a8_0205), ip(0), Ip(0xc0a8_0005), Ip(0xffff_ffff)] {
    expect homes.extend_pool(2, outside) == :not_a_host_address(outside)
  }

  for text in ["soon", "", ".110", "192.168.1.110/24", "192.168.1.256", "::ffff:192.168.1.110"] {
    expect homes.bridges[2].extend_pool(text) fails :not_an_address
  }

  fill_pool(edit homes)
  expect homes.extend_pool(2, ip(254)) is none
  expect homes.greet(cy) == greeting_from(102)
}

expect "{BadLastAlias.not_above_the_pool(ip(99))}"
  == "192.168.1.99 isn't above the present last alias"

test "an extension can't cut off one of my own players" {
  var homes = homes_with()
  expect homes.greet(ann) == greeting_from(100)
  for host in [u8(107), 105] { _ = homes.carry(2, broadcast(machine(host), presence(host))) }
  _ = homes.hear(2, arp_request(machine(102), 1))
  for last in [u8(110), 105] {
    expect homes.extend_pool(2, ip(last)) == :covers_a_player(ip(105))
  }

  expect homes.extend_pool(2, ip(255)) == :not_a_host_address(ip(255))

  // He's .201 in Ann's home.
  expect homes.hear(2, frame(machine(105), alias(100), state())).outcome == :tunneled
  expect homes.say(ann, game.roster(3, [(ip(201), "racer")]))
    == delivered(broadcast(alias(100), game.roster(3, [(ip(105), "racer")])))

  expect homes.extend_pool(2, ip(104)) is none
  expect homes.greet(bob) == greeting_from(101)
  expect homes.greet(cy) == greeting_from(103)
}

test "any undamaged game message, as a broadcast or to an alias, shows a player" {
  var homes = homes_with()
  _ = homes.greet(ann)
  if each(false, true) {
    for home in [u8(1), 3] { homes.bridges[2].remove_peer(home) }
  }

  message = each(game.search(), game.announce(ip(102), "Io"), game.presence(Ip(1), "who?"))
  _ = homes.hear(2, frame(machine(102), each(frames.everyone, alias(100)), message))
  expect homes.extend_pool(2, ip(102)) == :covers_a_player(ip(102))

  homes.save_and_restart(pool_up_to(101))
  expect homes.extend_pool(2, ip(102)) is none
}

test "a damaged message, a local game or a player below the pool stops no extension" {
  var homes = homes_with()
  _ = homes.hear(2, broadcast(machine(99), presence(99)))
  _ = homes.hear(2, broadcast(machine(102), presence(102) + [0]))
  _ = homes.hear(2, frame(machine(103), machine(10), presence(103)))
  expect homes.extend_pool(2, ip(104)) is none
  expect homes.greet(ann) == greeting_from(100)
  expect homes.greet(bob) == greeting_from(101)
  expect homes.greet(cy) == greeting_from(104)
}

test "matches, clocks and throttling go on as they were" {
  var homes = homes_with()
  anns_match = announcement("Io", 60)
  my_presence = broadcast(machine(10), presence(10))
  local_state = frame(machine(10), machine(102), state())
  expect homes.say(ann, anns_match).outcome == :answered(1)  // This compares the clocks.
  homes.now = start() + 1s
  expect homes.say(ann, anns_match).outcome == :delivered
  homes.now = start() + 4900ms
  expect homes.hear(2, my_presence).outcome == :tunneled
  expect homes.hear(2, local_state) == Sent { outcome: :ignored }

  homes.now = start() + 5s
  expect homes.extend_pool(2, ip(103)) is none
  homes.now = start() + 5100ms
  expect homes.hear(2, my_presence) == Sent { outcome: :throttled }
  expect homes.hear(2, local_state) == dropped(:unknown_address(ip(102)))
  expect homes.search(searcher: 10) == answered([answer(100, "Io", 60, searcher: 10)])
  expect homes.hear(2, arp_request(machine(10), 100)).outcome == :answered(1)
  expect homes.hear(2, arp_request(machine(10), 102)) == Sent { outcome: :ignored }
  homes.now = start() + 6s
  expect homes.say(ann, anns_match).outcome == :delivered
}

test "a larger pool doesn't raise the share" {
  var homes = homes_with(Settings { ..pool_up_to(101), share: 2 })
  fill_pool(edit homes)
  expect homes.extend_pool(2, ip(103)) is none
  expect homes.greet(cy) == dropped(:over_share(cy))
  expect homes.greet(dee) == greeting_from(102)
  expect homes.bridges[2].charge_of(1) == 2 and homes.bridges[2].charge_of(3) == 1
}

test "a restart keeps every alias with the new setting, and is refused with the old one" {
  var homes = with_four_guests()
  homes.now += 3s
  homes.save_and_restart(pool_up_to(103))
  for at, player in reverse [ann, bob, cy, dee] {
    expect homes.greet(player) == greeting_from(u8(100 + at))
  }

  expect homes.bridges[2].charge_of(1) == 3
  expect homes.save_and_restart(pool_up_to(101)) fails :remote_player(Player { home: 1, host: 12 })
}

// What my bridge does with a presence from an alias in 10.0.0.0/8.
fn greeting_in_large_home(address: u32) -> Sent {
  from = Station { mac: 0x0243_5200_0000 + u64(address & 0xff_ffff), ip: Ip(address) }
  delivered(broadcast(from, game.presence(from.ip, "hello")))
}

test "a pool can be extended to the end of the largest network" {
  var homes = homes_with(Settings {
    ..trio_settings(2),
    network: "10.0.0.0/8",
    first_alias: "10.0.1.254",
    last_alias: "10.0.1.255",
  })

  expect homes.greet(ann) == greeting_in_large_home(0x0a00_01fe)
  expect homes.greet(bob) == greeting_in_large_home(0x0a00_01ff)
  expect homes.extend_pool(2, Ip(0x0aff_ffff)) == :not_a_host_address(Ip(0x0aff_ffff))
  expect homes.extend_pool(2, Ip(0x0aff_fffe)) is none
  expect homes.greet(cy) == greeting_in_large_home(0x0a00_0200)
}
