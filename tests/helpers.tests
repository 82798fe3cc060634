// Simulated homes that all use 192.168.1.0/24, and ways to pass packets between them by hand.
//
// A test starts from one of three arrangements, in which all the homes are each other's peers:
//
//   Homes.pair()       Homes 1 and 2, each with the pool .200 to .250.
//   Homes.trio()       Homes 1, 2 and 3, each with the pool .200 to .250.
//   Homes.staggered()  Homes 0, 1 and 2, with pools of ten from .200, .210 and .220, so that an
//                      alias shows which home gave it.
//
// Each has a function, such as `pair_settings`, that gives a home's settings for a restart. Steps
// such as `say` return what happens in *my* home, which is 2, or 0 if the pools are staggered. No
// helper here moves time on, so a test does that itself before it repeats a broadcast.

import lanbridge { BadLastAlias, Bridge, HomeId, Outcome, Player, Problem, Route, Settings }
import ../frames { Ip, Station }
import ../game

pub const ann: Player = Player { home: 1, host: 10 }
pub const bob: Player = Player { home: 1, host: 11 }
pub const cy: Player = Player { home: 1, host: 12 }
pub const dee: Player = Player { home: 3, host: 10 }

// A `host` is the last byte of an address.
pub fn ip(host: u8) -> Ip { Ip(0xc0a8_0100 + u32(host)) }
pub fn machine(host: u8) -> Station { Station { mac: 0x0010_5a00_0000 + u64(host), ip: ip(host) } }
pub fn alias(host: u8) -> Station { Station { mac: 0x0243_52a8_0100 + u64(host), ip: ip(host) } }

pub fn presence(host: u8) -> List<u8> { game.presence(ip(host), "hello") }
pub fn chat(text: Str = "hi") -> List<u8> { game.message(:chat, text) }
pub fn state() -> List<u8> { game.message(:state, "full speed") }

// A match whose host is at .10 unless it's given, as Ann and Dee are in their own homes.
pub fn announcement(title: Str, lifetime_seconds: u8 = 9, host: u8 = 10) -> List<u8> {
  game.announce(ip(host), title, lifetime_seconds)
}

pub fn frame(from: Station, to: Station, message: [u8]) -> List<u8> {
  frames.udp_frame(from, to, game.udp_port, message)
}

pub fn broadcast(from: Station, message: [u8]) -> List<u8> { frame(from, frames.everyone, message) }

pub fn ethernet(from: Station, ether_type: u16, packet: [u8]) -> List<u8> {
  concat([[u8(255); 6], from.mac.be_bytes()[2..], ether_type.be_bytes(), packet])
}

pub fn arp(operation: u8, from: Station, to: Station) -> List<u8> {
  var packet: List<u8> = [0, 1, 8, 0, 6, 4, 0, operation]
  for station in [from, to] {
    packet.extend(station.mac.be_bytes()[2..])
    packet.put_be32(u32(station.ip))
  }

  ethernet(from, 0x0806, packet)
}

pub fn arp_request(from: Station, wanted: u8) -> List<u8> {
  arp(1, from, Station { mac: 0, ip: ip(wanted) })
}

pub fn clock_request() -> List<u8> { List.filled(10, u8(0)) }

// The reading that a bridge sends if it adds a peer as soon as it has started.
pub fn first_reading(run_id: u16) -> List<u8> {
  concat([[0, 1], (run_id +% 1).be_bytes(), [u8(0); 6], run_id.be_bytes(), [1], [u8(0); 8]])
}

pub fn staggered_settings(home: HomeId) -> Settings {
  Settings {
    home,
    peers: [u8(0), 1, 2].filter(peer => peer != home),
    network: "192.168.1.0/24",
    first_alias: "{ip(200 + 10 * home)}",
    last_alias: "{ip(209 + 10 * home)}",
    run_id: 1000,
  }
}

pub fn pair_settings(home: HomeId) -> Settings {
  Settings {
    ..staggered_settings(home),
    peers: [3 - home],
    first_alias: "{ip(200)}",
    last_alias: "{ip(250)}",
  }
}

pub fn trio_settings(home: HomeId) -> Settings {
  Settings { ..pair_settings(1), home, peers: [u8(1), 2, 3].filter(peer => peer != home) }
}

// All that a bridge did in one call.
pub data Sent {
  outcome: Outcome = :ignored,
  frames: List<List<u8>> = [],
  packets: List<Packet> = [],
}

pub data Packet { from: HomeId, to: HomeId, bytes: List<u8> }

fn Sent.add(edit self, from: HomeId, route: Route, bytes: [u8]) {
  match route {
    :lan => @frames.push(bytes)
    :home(to) => @packets.push(Packet { from, to, bytes })
  }
}

pub fn delivered(frame: [u8]) -> Sent { Sent { outcome: :delivered, frames: [frame] } }
pub fn dropped(problem: Problem) -> Sent { Sent { outcome: :dropped(problem) } }

// What `greet` returns if the speaker has the alias `host`.
pub fn greeting_from(host: u8) -> Sent { delivered(broadcast(alias(host), presence(host))) }

// What `say` returns for an announcement, if its host has the alias `host`.
pub fn announcement_from(host: u8, title: Str, lifetime_seconds: u8 = 9) -> Sent {
  delivered(broadcast(alias(host), announcement(title, lifetime_seconds, host)))
}

// The frame that tells a searcher of the match at the alias `host`.
pub fn answer(host: u8, title: Str, lifetime_seconds: u8 = 9, searcher: u8 = 5) -> List<u8> {
  frame(alias(host), machine(searcher), announcement(title, lifetime_seconds, host))
}

pub fn answered(answers: List<List<u8>>) -> Sent {
  Sent { outcome: :answered(answers.size), frames: answers }
}

pub fn start() -> MonotonicTime { MonotonicTime.distant_past() + 24h }

pub data Homes { bridges: List<Bridge>, now: MonotonicTime, my_home: HomeId = 2 }

// The bridges started an hour apart, so their clocks disagree.
pub fn Homes.staggered() -> Homes {
  bridges = [u8(0), 1, 2].map(home => Bridge(staggered_settings(home), start() - 1h * Int(home)))
  Homes { bridges, now: start(), my_home: 0 }
}

// Both bridges have just started. Home 0 takes no part.
pub fn Homes.pair() -> Homes {
  var homes = Homes { ..Homes.staggered(), my_home: 2 }
  for home in [u8(1), 2] { homes.restart(pair_settings(home)) }
  homes
}

// The bridges started an hour apart. Home 0 takes no part.
pub fn Homes.trio() -> Homes {
  bridges = [u8(0), 1, 2, 3].map(home => Bridge(trio_settings(home), start() - 1h * Int(home)))
  Homes { bridges, now: start() }
}

pub fn Homes.restart(edit self, changed: Settings) {
  @bridges[changed.home] = Bridge(changed, @now)
}

// Adds what README.md says to save of a home's bridge to some settings.
pub fn Homes.with_save(self, home: HomeId, changed: Settings) -> Settings {
  bridge = @bridges[home]
  Settings {
    ..changed,
    remote_players: bridge.remote_players(),
    passed_over: bridge.passed_over(),
    charged_to: bridge.charged_to(),
    layout: bridge.layout(),
  }
}

pub fn Homes.save_and_restart(edit self, changed: Settings) {
  @restart(@with_save(changed.home, changed))
}

// Restarts one of a pair from its save, with its usual settings and this run id.
pub fn Homes.start_new_run(edit self, home: HomeId, run_id: u16) {
  @save_and_restart(Settings { ..pair_settings(home), run_id })
}

// Returns the reason if it's refused.
pub fn Homes.extend_pool(edit self, home: HomeId, last_alias: Ip) -> BadLastAlias? {
  @bridges[home].extend_pool("{last_alias}") catch reason { return reason }
  none
}

pub fn Homes.hear(edit self, home: HomeId, frame: [u8]) -> Sent {
  var sent = Sent {}
  outcome = @bridges[home].from_lan(frame, @now, (route, bytes) => sent.add(home, route, bytes))
  Sent { ..sent, outcome }
}

pub fn Homes.receive(edit self, packet: Packet) -> Sent {
  var sent = Sent {}
  outcome = @bridges[packet.to].from_tunnel(packet.from, packet.bytes, @now, (route, bytes) => {
    sent.add(packet.to, route, bytes)
  })

  Sent { ..sent, outcome }
}

// Has one home hear a frame, and returns what the others do with the packets that it sends.
pub fn Homes.carry(edit self, home: HomeId, frame: [u8]) -> List<Sent> {
  sent = @hear(home, frame)
  sent.packets.map(packet => @receive(packet))
}

// Has a home add a peer, and returns the packets that it sends, which haven't arrived yet.
pub fn Homes.add_peer(edit self, home: HomeId, peer: HomeId) -> List<Packet> {
  var sent = Sent {}
  @bridges[home].add_peer(peer, @now, (route, bytes) => sent.add(home, route, bytes))
  expect sent.frames.is_empty()
  sent.packets
}

// Delivers a packet and any reply, which has to be a clock reading. Returns the rest of what the
// packet's receiver did.
pub fn Homes.exchange(edit self, packet: Packet) -> Sent {
  sent = @receive(packet)
  for reply in sent.packets { expect @receive(reply) == Sent { outcome: :noted } }
  Sent { ..sent, packets: [] }
}

// Has a home add a peer, and returns the outcomes of its packets there. Any reply arrives too.
pub fn Homes.join(edit self, home: HomeId, peer: HomeId) -> List<Outcome> {
  packets = @add_peer(home, peer)
  packets.map(packet => @exchange(packet).outcome)
}

// Has a player broadcast a message, and returns the packet for my home, which hasn't arrived yet.
// Any packet for another home is lost.
pub fn Homes.post(edit self, speaker: Player, message: [u8]) -> Packet {
  sent = @hear(speaker.home, broadcast(machine(u8(speaker.host)), message))
  sent.packets.first_where(packet => packet.to == @my_home) else panic("nothing was sent to me")
}

// Like `post`, but the packet and any reply arrive. Returns what my bridge does with the packet.
pub fn Homes.say(edit self, speaker: Player, message: [u8]) -> Sent {
  packet = @post(speaker, message)
  @exchange(packet)
}

pub fn Homes.greet(edit self, speaker: Player) -> Sent { @say(speaker, presence(u8(speaker.host))) }

// Has a machine in my home search for matches.
pub fn Homes.search(edit self, searcher: u8 = 5) -> Sent {
  @hear(@my_home, broadcast(machine(searcher), game.search()))
}

// Returns the homes once Ann's bridge has read my clock, which costs her first announcement.
pub fn Homes.in_step(take self) -> Homes {
  expect @say(ann, announcement("first")) == Sent { outcome: :answered(1) }
  self
}
