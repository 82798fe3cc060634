// Who gets an alias in home 2. Ann (.10), Bob (.11) and Cy (.12) are in home 1, and Dee (.10) is in
// home 3. Their packets are forged, so that they can name anyone and are never throttled.

import lanbridge { BadLastAlias, HomeId, Player, Problem, Settings }
import random
import ../frames { Ip }
import ../game
import ./helpers {
  Homes, Packet, Sent, alias, ann, arp_request, bob, broadcast, chat, clock_request, cy, dee,
  delivered, dropped, greeting_from, ip, machine, trio_settings,
}

// How a player is named in a tunnel.
fn field(player: Player) -> Ip { Ip((u32(player.home) << 24) + player.host) }

// Returns what my bridge does with a broadcast that seems to be from `speaker`.
fn forge(edit homes: Homes, speaker: Player, message: [u8]) -> Sent {
  homes.receive(Packet {
    from: speaker.home,
    to: 2,
    bytes: concat([[u8(speaker.host), 0], message]),
  })
}

fn roster(seats: [Ip]) -> List<u8> { game.roster(3, seats.map(seat => (seat, "racer"))) }

fn forge_roster(edit homes: Homes, speaker: Player, seats: [Player]) -> Sent {
  forge(edit homes, speaker, roster(seats.map(field)))
}

fn forge_greeting(edit homes: Homes, speaker: Player) -> Sent {
  forge(edit homes, speaker, game.presence(field(speaker), "hello"))
}

// Returns the packet of an announcement that's made now, and whose HOST field is `named`.
fn forged_announcement(edit homes: Homes, speaker: Player, named: Player) -> Packet {
  request = Packet { from: speaker.home, to: 2, bytes: clock_request() }
  reading = homes.receive(request).packets[0].bytes[2..10]
  bytes = concat([[0, 2], reading, [u8(speaker.host)], game.announce(field(named), "Io")])
  Packet { from: speaker.home, to: 2, bytes }
}

test "a roster that doesn't fit in the pool takes none of it" {
  var homes = Homes.trio()
  homes.restart(Settings { ..trio_settings(2), last_alias: "{ip(202)}" })
  last = Player { home: 1, host: 13 }
  expect forge_roster(edit homes, ann, [ann, bob, cy, last]) == dropped(:pool_full(last))
  expect homes.bridges[2].remote_players().is_empty() and homes.bridges[2].charge_of(1) == 0
  expect forge_greeting(edit homes, dee) == greeting_from(200)
}

test "a roster of 60 names leaves all 51 aliases free" {
  var homes = Homes.trio()
  crowd = List.filled_by(60, n => Player { home: 1, host: u32(10 + n) })
  expect forge_roster(edit homes, ann, crowd) == dropped(:pool_full(crowd[51]))
  expect forge_roster(edit homes, dee, crowd[10..]).outcome == :delivered
}

test "a message that names an impossible player takes no alias, and the first fault is reported" {
  var homes = Homes.trio()
  homes.restart(Settings { ..trio_settings(2), last_alias: "{ip(201)}" })
  in_pool = Player { home: 2, host: 200 }
  (bad, problem) =
    each((field(in_pool), Problem.unknown_player(in_pool)), (Ip(1 << 24), Problem.damaged))
  expect forge(edit homes, ann, roster([field(bob), bad, field(cy)])) == dropped(problem)
  expect forge(edit homes, ann, roster([field(bob), field(cy), bad])) == dropped(:pool_full(cy))
  expect homes.bridges[2].remote_players().is_empty()
}

test "an outdated announcement takes no alias for the player that it names" {
  var homes = Homes.trio()
  late = forged_announcement(edit homes, ann, bob)
  homes.now += 1s
  newer = forged_announcement(edit homes, ann, ann)
  expect homes.receive(newer).outcome == :delivered
  expect homes.receive(late).outcome == :dropped(:outdated)
  expect homes.bridges[2].remote_players() == [ann]
}

fn with_share(share: Size) -> Settings { Settings { ..trio_settings(2), share } }

fn charges(homes: Homes) -> (Size, Size) {
  (homes.bridges[2].charge_of(1), homes.bridges[2].charge_of(3))
}

// My share is 2. Home 1 spends it on Ann and Dee, and home 3 on its .11 and .12.
fn with_shares_spent() -> Homes {
  var homes = Homes.trio()
  homes.restart(with_share(2))
  expect forge_roster(edit homes, ann, [ann, bob, cy]) == dropped(:over_share(cy))
  expect homes.bridges[2].remote_players().is_empty()
  expect forge_roster(edit homes, ann, [ann, dee, dee])
    == delivered(broadcast(alias(200), roster([ip(200), ip(201), ip(201)])))
  expect charges(homes) == (2, 0)
  for host in [u8(10), 11, 12] {
    expect forge_greeting(edit homes, Player { home: 3, host }) == greeting_from(191 + host)
  }

  homes
}

test "a home that has used its share brings nobody else in, and plays on" {
  var homes = with_shares_spent()
  fourth = Player { home: 3, host: 13 }
  expect forge_greeting(edit homes, bob) == dropped(:over_share(bob))
  expect forge_greeting(edit homes, fourth) == dropped(:over_share(fourth))
  expect forge(edit homes, ann, chat()) == delivered(broadcast(alias(200), chat()))
  expect forge_roster(edit homes, ann, [Player { home: 3, host: 12 }, Player { home: 2, host: 10 }])
    == delivered(broadcast(alias(200), roster([ip(203), ip(10)])))
}

test "leaving and joining refunds nothing" {
  var homes = with_shares_spent()
  homes.bridges[2].remove_peer(1)
  expect charges(homes) == (2, 2)
  _ = homes.add_peer(2, 1)
  expect forge_greeting(edit homes, bob) == dropped(:over_share(bob))
}

test "with a share of 0, nobody new gets in, even by an announcement" {
  var homes = Homes.trio()
  homes.restart(Settings { ..with_share(0), remote_players: [ann] })
  expect forge_greeting(edit homes, ann) == greeting_from(200)
  expect forge_greeting(edit homes, dee) == dropped(:over_share(dee))
  packet = forged_announcement(edit homes, each(ann, bob), bob)
  expect homes.receive(packet).outcome == :dropped(:over_share(bob))
  expect homes.search(searcher: 10).outcome == :answered(0)
}

test "a newcomer who fits neither the pool nor the share is told of the pool" {
  var homes = Homes.trio()
  (share, problem) = each((2, Problem.pool_full(cy)), (1, Problem.over_share(bob)))
  homes.restart(Settings { ..with_share(share), last_alias: "{ip(201)}" })
  expect forge_roster(edit homes, ann, [bob, cy]) == dropped(problem)
}

test "charges survive a restart, even with a share that's below them" {
  var homes = with_shares_spent()
  players = copy homes.bridges[2].remote_players()
  homes.save_and_restart(with_share(1))
  for at, player in players {
    expect forge_greeting(edit homes, player) == greeting_from(u8(200 + at))
  }

  expect players.size == 4 and charges(homes) == (2, 2)
  expect forge_greeting(edit homes, bob) == dropped(:over_share(bob))
  homes.save_and_restart(with_share(3))
  expect forge_greeting(edit homes, bob) == greeting_from(204)
}

test "players who were saved with no charges are charged to their own homes" {
  var homes = Homes.trio()
  homes.restart(Settings { ..with_share(2), remote_players: [ann, dee] })
  expect charges(homes) == (1, 1)
  expect forge_greeting(edit homes, dee) == greeting_from(201)
  expect forge_greeting(edit homes, ann) == greeting_from(200)
  expect forge_greeting(edit homes, bob) == greeting_from(202)
  expect forge_greeting(edit homes, cy) == dropped(:over_share(cy))
}

test "saved charges that don't go with the saved players are refused" {
  var homes = Homes.trio()
  charged_to = each<List<HomeId>>([1], [1, 1, 3], [1, 2])
  expect homes.restart(Settings {
    ..with_share(2),
    remote_players: [ann, dee],
    charged_to,
  }) fails :charges
}

// A plain model of a pool from .200 to `last`, which gives each player their alias's last byte.
data Ledger {
  last: u8,
  share: Size?,
  aliases: Map<Player, u8> = Map(),
  payers: List<HomeId> = [],
  occupied: Set<u8> = Set(),
  playing: Set<u8> = Set(),
}

fn Ledger.charge_of(self, home: HomeId) -> Size { @payers.count(payer => payer == home) }

// Gives out aliases one at a time, and keeps them only if everyone got one.
fn Ledger.admit(edit self, speaker: Player, named: [Player]) -> Problem? {
  var trial = copy self
  for player in [speaker] + named {
    if player.home == 2 and player.host == 200 { return :unknown_player(player) }
    if player.home == 2 or trial.aliases.has(player) { continue }
    taken = trial.aliases.values() + trial.occupied.keys()
    pool = List.filled_by(@last - 199, n => u8(200 + n))
    trial.aliases[player] =
      pool.first_where(host => not taken.has(host)) else return :pool_full(player)
    trial.payers.push(speaker.home)
    if @share is some(most) and trial.charge_of(speaker.home) > most { return :over_share(player) }
  }

  self = trial
  none
}

fn Ledger.host_of(self, player: Player) -> u8 {
  if player.home == 2 { u8(player.host) } else { @aliases[player] }
}

// Home 4 is never a peer, and my own .200 can't be a player.
fn anyone(edit rng: random.Rng) -> Player {
  if rng.below(30) == 0 { return Player { home: 2, host: 200 } }
  Player { home: u8(1 + rng.below(4)), host: u32(10 + rng.below(5)) }
}

test "shares agree with a plain model, through leaving, joining, extensions and restarts" (
  seed: u64,
) {
  var rng = random.new(seed), homes = Homes.trio()
  shares: List<Size?> = [none, 0, 2, 4, 7]
  var ledger = Ledger { last: each(u8(211), u8(201)), share: shares[rng.below(5)] }
  var saved = Settings { ..trio_settings(2), last_alias: "{ip(ledger.last)}", share: ledger.share }
  homes.restart(saved)
  saved = homes.with_save(2, saved)
  for _ in 0..60 {
    homes.now += 1s
    speaker = Player { home: [u8(1), 3][rng.below(2)], host: u32(10 + rng.below(5)) }
    is_peer = homes.bridges[2].peers().has(speaker.home)
    match rng.below(12) {
      0 => {
        ledger.share = shares[rng.below(5)]
        homes.restart(Settings { ..saved, share: ledger.share })
        highest = ledger.aliases.values().max() else 0
        ledger.occupied.retain(passed => passed < highest)
        ledger.playing = Set()
      }
      1 => {
        host = u8(200 + rng.below(12))
        is_player = rng.below(2) == 0
        search = broadcast(machine(host), game.search())
        _ = homes.hear(2, if is_player { search } else { arp_request(machine(host), 1) })
        if is_player { ledger.playing.add(host) }
        ledger.occupied.add(host)
      }
      2 if is_peer => homes.bridges[2].remove_peer(speaker.home)
      2..=4 if not is_peer => { _ = homes.add_peer(2, speaker.home) }
      5 | 6 if is_peer => {
        named = [anyone(edit rng), Player { ..speaker, host: u32(10 + rng.below(5)) }][rng.below(2)]
        packet = forged_announcement(edit homes, speaker, named)
        problem = if named.home == speaker.home {
          ledger.admit(speaker, [named])
        } else {
          :misrouted
        }

        expect homes.receive(packet).outcome == (problem.map(dropped) else delivered([])).outcome
      }
      7 if ledger.last < 211 => {
        last = min(ledger.last + u8(1 + rng.below(4)), 211)
        lowest = ledger.playing.keys().filter(host => ledger.last < host <= last).min()
        expect homes.extend_pool(2, ip(last))
          == lowest.map(host => BadLastAlias.covers_a_player(ip(host)))
        if lowest is none {
          ledger.last = last
          saved.last_alias = "{ip(last)}"
        }
      }
      else => {
        named = List.filled_by(rng.below(5), _ => anyone(edit rng))
        problem = if is_peer { ledger.admit(speaker, named) } else { :not_a_peer(speaker.home) }
        expect forge_roster(edit homes, speaker, named) == match problem {
          some(reason) => dropped(reason)
          none => {
            seats = named.map(player => ip(ledger.host_of(player)))
            delivered(broadcast(alias(ledger.host_of(speaker)), roster(seats)))
          }
        }
      }
    }

    bridge = homes.bridges[2]
    expect bridge.remote_players() == ledger.aliases.keys()
    for player, host in ledger.aliases { expect bridge.address_of(player) == ip(host) }
    for home in [u8(1), 2, 3, 4] { expect bridge.charge_of(home) == ledger.charge_of(home) }

    // This saves no more often than README.md says to.
    if bridge.remote_players().size > saved.remote_players.size {
      saved = homes.with_save(2, saved)
    }
  }
}
