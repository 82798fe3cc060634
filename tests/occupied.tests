// Real machines in or above home 2's pool. Ann (.10), Bob (.11) and Cy (.12) are in home 1.

import lanbridge { Player, Settings }
import random { Rng }
import ../frames { Ip, Station }
import ../game
import ./helpers {
  Homes, Packet, Sent, alias, ann, arp, arp_request, bob, broadcast, chat, cy, delivered, dropped,
  ethernet, frame, greeting_from, ip, machine, pair_settings, state,
}

fn arp_probe(wanted: u8) -> List<u8> { arp_request(Station { ..machine(7), ip: Ip(0) }, wanted) }
fn arp_reply(from: Station, to: Station) -> List<u8> { arp(2, from, to) }

// Changes one byte of a frame's IP header, and mends that header's checksum.
fn with_header_byte(take heard: List<u8>, at: Size, byte: u8) -> List<u8> {
  heard[14 + at] = byte
  heard.store_be16(24, 0)
  var sum = 0
  for word in 0..2 * Int(heard[14] & 15) { sum += heard.load_be16(14 + 2 * word) }
  heard.store_be16(24, u16(0xffff - sum % 0xffff))
  heard
}

fn mdns(from: Station, to: Station = frames.everyone) -> List<u8> {
  frames.udp_frame(from, to, 5353, "is anybody showing a film?")
}

fn tcp(from: Station) -> List<u8> { with_header_byte(mdns(from, machine(1)), 9, 6) }

fn with_flipped_bit(take heard: List<u8>, at: Size) -> List<u8> {
  heard[at] ^= 1
  heard
}

fn clash(host: u8) -> Sent { dropped(:sender_in_pool(ip(host))) }
fn turned_away(player: Player) -> Sent { dropped(:pool_full(player)) }

fn arp_answer(owner: u8, asker: Station) -> Sent {
  var reply = [u8(0); frames.max_size]
  size = frames.write_arp_reply(edit reply, alias(owner), asker)
  Sent { outcome: :answered(1), frames: [reply[..size]] }
}

test "a friend isn't given the television's address" {
  var homes = Homes.pair()
  television = machine(200)
  heard = each(
    arp_request(television, 1),
    arp_reply(television, machine(1)),
    tcp(television),
    mdns(television),
    broadcast(television, game.presence(ip(200), "TV")),
  )

  sent = homes.hear(2, heard)
  expect homes.greet(ann) == greeting_from(201)
  expect sent == clash(200)
  expect homes.hear(2, arp_request(machine(1), 200)) == Sent { outcome: :ignored }
  expect homes.hear(2, arp_request(machine(1), 201)) == arp_answer(201, machine(1))
}

test "an address isn't occupied by a question about it, a damaged header or a bridge" {
  var homes = Homes.pair()
  for heard in [arp_request(machine(1), 200), arp_probe(200), arp_request(alias(200), 1)] {
    expect homes.hear(2, heard) == Sent { outcome: :ignored }
  }

  expect homes.hear(2, with_flipped_bit(mdns(machine(200)), 24)) == dropped(:damaged)
  expect homes.greet(ann) == greeting_from(200)
}

test "a player who's only named passes over the television too, and then the pool is full" {
  var homes = Homes.pair()
  homes.restart(Settings { ..pair_settings(2), last_alias: "{ip(202)}" })
  _ = homes.hear(2, mdns(machine(201)))
  expect homes.say(ann, game.roster(3, [(ip(10), "Ann"), (ip(11), "Bob")]))
    == delivered(broadcast(alias(200), game.roster(3, [(ip(200), "Ann"), (ip(202), "Bob")])))
  expect homes.greet(cy) == turned_away(cy)
}

test "a player keeps an alias at which the television turns up, and plays on" {
  var homes = Homes.pair()
  _ = homes.greet(ann)
  expect homes.hear(2, mdns(machine(200))) == clash(200)
  expect homes.say(ann, chat("still here")) == delivered(broadcast(alias(200), chat("still here")))
  expect homes.carry(2, frame(machine(10), alias(200), state()))
    == [delivered(frame(alias(200), machine(10), state()))]
  expect homes.hear(2, arp_probe(200)).outcome == :answered(1)
  expect homes.greet(bob) == greeting_from(201)
}

test "an address that was passed over isn't given out after a restart" {
  var homes = Homes.pair()
  _ = homes.hear(2, arp_request(machine(200), 1))
  _ = homes.greet(ann)
  for _ in 0..each(1, 2) { homes.save_and_restart(pair_settings(2)) }
  homes.now += 2s
  expect homes.greet(bob) == greeting_from(202)
  expect homes.greet(ann) == greeting_from(201)
  expect homes.hear(2, arp_request(machine(1), 200)) == Sent { outcome: :ignored }
}

test "a list of players that was saved by itself gives the aliases in order" {
  var homes = Homes.pair()
  homes.restart(Settings { ..pair_settings(2), remote_players: [ann, bob] })
  expect homes.greet(bob) == greeting_from(201)
  expect homes.greet(ann) == greeting_from(200)
}

test "saved players who don't fit beside what was passed over are refused" {
  var homes = Homes.pair()
  expect homes.restart(Settings {
    ..pair_settings(2),
    last_alias: "{ip(201)}",
    remote_players: [ann, bob],
    passed_over: [ip(200)],
  }) fails :remote_player(Player { host: 11, .. })
}

// My pool is .200 alone, and Ann has it.
fn with_a_full_pool() -> Homes {
  var homes = Homes.pair()
  homes.restart(Settings { ..pair_settings(2), last_alias: "{ip(200)}" })
  expect homes.greet(ann) == greeting_from(200)
  homes
}

test "a television that was heard before the pool reached it is passed over, even after a restart" {
  var homes = with_a_full_pool()
  television = machine(201)
  heard = each(arp_request(television, 1), arp_reply(television, machine(1)), tcp(television))
  expect homes.hear(2, heard) == Sent { outcome: :ignored }
  expect homes.extend_pool(2, ip(201)) is none
  expect homes.greet(bob) == turned_away(bob)
  expect homes.bridges[2].passed_over().is_empty()

  homes.now += 2s
  expect homes.extend_pool(2, ip(202)) is none
  expect homes.greet(bob) == greeting_from(202)
  expect homes.bridges[2].passed_over() == [ip(201)]

  homes.now += 2s
  homes.save_and_restart(Settings { ..pair_settings(2), last_alias: "{ip(202)}" })
  expect homes.greet(bob) == greeting_from(202)
  expect homes.greet(cy) == turned_away(cy)
}

test "a machine at the network's last address is remembered too" {
  var homes = Homes.pair()
  homes.restart(Settings { ..pair_settings(2), first_alias: "{ip(253)}", last_alias: "{ip(253)}" })
  _ = homes.hear(2, mdns(machine(254)))
  expect homes.extend_pool(2, ip(254)) is none
  expect homes.greet(ann) == greeting_from(253)
  expect homes.greet(bob) == turned_away(bob)
}

test "a local player above the pool plays on, since the pool can't be extended over them" {
  var homes = with_a_full_pool()
  mine = frame(machine(201), alias(200), state())
  reply = frame(machine(10), alias(200), state())  // That player is .200 in Ann's home.
  expect homes.carry(2, mine) == [delivered(frame(alias(200), machine(10), state()))]
  expect homes.carry(1, reply) == [delivered(frame(alias(200), machine(201), state()))]

  expect homes.extend_pool(2, ip(202)) == :covers_a_player(ip(201))
  expect homes.greet(bob) == turned_away(bob)
  expect homes.carry(2, mine) == [delivered(frame(alias(200), machine(10), state()))]
  expect homes.carry(1, reply) == [delivered(frame(alias(200), machine(201), state()))]
}

test "a machine that the pool has been extended over can't start playing" {
  var homes = with_a_full_pool()
  _ = homes.hear(2, mdns(machine(201)))
  expect homes.extend_pool(2, ip(202)) is none
  expect homes.greet(bob) == greeting_from(202)

  expect homes.hear(2, frame(machine(201), alias(200), state())) == clash(201)
  expect homes.receive(Packet { from: 1, to: 2, bytes: concat([[10, 201], state()]) })
    == dropped(:unknown_player(Player { home: 2, host: 201 }))
}

// A frame that shows that a machine is using its address.
fn sign_of_life(edit rng: Rng, from: Station) -> List<u8> {
  to = [frames.everyone, machine(1), alias(200), alias(207)][rng.below(4)]
  match rng.below(12) {
    0 => arp_request(from, 1)
    1 => arp_reply(from, to)
    2 => mdns(from, to)
    3 => frame(from, to, game.presence(from.ip, "TV"))
    4 => frame(from, to, game.search())
    5 => frame(from, to, "not a message")
    6 => with_header_byte(mdns(from), 9, u8(rng.below(256)))      // It's of any protocol.
    7 => with_header_byte(mdns(from), 6, u8(rng.below(64)))       // It's a fragment.
    8 => with_header_byte(tcp(from), 0, u8(0x46 + rng.below(8)))  // It has options.
    9 => with_header_byte(tcp(from) + [u8(0); 0x2300], 2, 0x23)   // It's a jumbo frame.
    10 => with_flipped_bit(mdns(from), 34 + rng.below(20))        // Only its IP header is sound.
    else => copy mdns(from)[..34 + rng.below(20)]
  }
}

// A frame that has a machine's address in it, and yet doesn't show that the machine is there.
fn hearsay(edit rng: Rng, about: Station) -> List<u8> {
  posing = Station { ..about, mac: alias(u8(rng.below(256))).mac }
  match rng.below(10) {
    0 => arp_reply(machine(1), about)
    1 => mdns(machine(1), about)
    2 => frame(machine(5), about, state())
    3 => sign_of_life(edit rng, posing)
    4 => ethernet(machine(2), 0x0806, arp_reply(posing, machine(1))[14..])  // A repeater sent it.
    5 => with_flipped_bit([mdns(about), tcp(about)][rng.below(2)], 12 + rng.below(22))
    6 => with_flipped_bit(arp_reply(about, machine(1)), 12 + rng.below(10))
    7 => with_header_byte(tcp(about), 0, [u8(0x44), 0x65][rng.below(2)])
    8 => with_header_byte(tcp(about), 3, u8(rng.below(20)))  // It's smaller than its own header.
    else => copy [tcp(about), arp_request(about, 1)][rng.below(2)][..rng.below(34)]
  }
}

// A plain model of a pool from .200 to `last`. Addresses are given by their last byte.
data Pool {
  last: u8,
  aliases: Map<Player, u8> = Map(),
  occupied: Set<u8> = Set(),
  playing: Set<u8> = Set(),
}

fn Pool.is_alias(self, host: u8) -> Bool { @aliases.values().has(host) }

// Whether a frame is an undamaged game message, as a broadcast or to an alias.
fn Pool.is_play(self, heard: [u8]) -> Bool {
  frames.parse(heard) is :udp(datagram)
    and game.parse(datagram.payload) is not none
    and (datagram.to == frames.everyone or @aliases.any((_, host) => ip(host) == datagram.to.ip))
}

fn Pool.admit(edit self, player: Player) -> u8? {
  if not @aliases.has(player) {
    all = List.filled_by(@last - 199, n => u8(200 + n))
    @aliases[player] = try all.first_where(free => not @is_alias(free) and not @occupied.has(free))
  }

  @aliases.get(player)
}

// What becomes of a player's roster, which names one player. If it's dropped, nothing changes.
fn Pool.hear_roster(edit self, speaker: Player, named: Player) -> Sent {
  var trial = copy self
  from = trial.admit(speaker) else return turned_away(speaker)
  seat = trial.admit(named) else return turned_away(named)
  self = trial
  delivered(broadcast(alias(from), game.roster(3, [(ip(seat), "racer")])))
}

test "aliases agree with a plain model, through clashes, extensions and restarts" (seed: u64) {
  var rng = random.new(seed), homes = Homes.pair(), pool = Pool { last: each(u8(207), u8(200)) }
  var saved = Settings { ..pair_settings(2), last_alias: "{ip(pool.last)}" }
  homes.restart(saved)
  for _ in 0..100 {
    homes.now += 2s
    host = u8(199 + rng.below(10))
    is_in_pool = 200 <= host <= pool.last
    match rng.below(9) {
      0 => {
        heard = sign_of_life(edit rng, machine(host))
        expect (homes.hear(2, heard) == clash(host)) == is_in_pool
        if pool.is_play(heard) { pool.playing.add(host) }
        pool.occupied.add(host)
      }
      1 => {
        wanted = u8(199 + rng.below(10))
        unanswered = if is_in_pool { clash(host) } else { Sent { outcome: :ignored } }
        expect homes.hear(2, arp_request(machine(host), wanted))
          == if pool.is_alias(wanted) { arp_answer(wanted, machine(host)) } else { unanswered }
        pool.occupied.add(host)
      }
      2 | 3 => {
        speaker = Player { home: 1, host: u32(10 + rng.below(3)) }
        named = Player { home: 1, host: u32(10 + rng.below(8)) }
        expect homes.say(speaker, game.roster(3, [(ip(u8(named.host)), "racer")]))
          == pool.hear_roster(speaker, named)
      }
      4 => {
        homes.restart(saved)
        highest = pool.aliases.values().max() else 0
        pool.occupied.retain(passed => passed < highest)
        pool.playing = Set()
      }
      5 if pool.last < 207 => {
        last = min(pool.last + u8(1 + rng.below(3)), 207)
        if pool.playing.keys().filter(at => pool.last < at <= last).min() is some(lowest) {
          expect homes.extend_pool(2, ip(last)) == :covers_a_player(ip(lowest))
        } else {
          expect homes.extend_pool(2, ip(last)) is none
          pool.last = last
          saved.last_alias = "{ip(last)}"
        }
      }
      else => {
        sent = homes.hear(2, hearsay(edit rng, machine(host)))
        expect sent.outcome is not :dropped(:sender_in_pool(_))
      }
    }

    bridge = homes.bridges[2]
    expect bridge.remote_players().size == pool.aliases.size
    for known, given in pool.aliases { expect bridge.address_of(known) == ip(given) }

    // This saves no more often than README.md says to.
    if bridge.remote_players().size > saved.remote_players.size {
      saved.remote_players = bridge.remote_players()
      saved.passed_over = bridge.passed_over()
    }
  }
}
