// Joins distant homes into one apparent local network for Comet Rally (game.stet).
//
// Each home runs one Bridge. It does no input or output of its own: give it each frame from the
// home's network and each packet from a tunnel, and it calls back with what to send.
//
// Take each `now` from a clock that runs while the machine sleeps, as README.md shows. With
// `Clock.monotonic()`, a match that expired during a sleep would still be shown after it.

pub module

part settings, restarts, peers, pool, newcomers, discovery, clock_packets, machines, sending, rules

must not panic

import ./core/addresses { AddressBook, Network }
import ./core/clocks { Estimate, Millis, OwnClock, PeerClocks, Question, Reading, Report }
import ./core/throttle { Throttle }
import ./core/tunnel
import ./frames { ArpRequest, Datagram, Ip, Mac, Station }
import ./game { Message }

pub type HostNumber = addresses.HostNumber
pub type HomeId = addresses.HomeId
pub type Player = addresses.Player

// Where to send some bytes: as a frame on this home's network, or as a packet to another bridge.
pub type Route = lan | home(HomeId)

pub const max_packet_size = tunnel.max_header_size + frames.max_payload_size

// What a bridge did with a frame or a packet.
pub type Outcome =
  | tunneled        // It was sent on to one or more other homes.
  | delivered       // It was put on this home's network.
  | answered(Size)  // The bridge answered it, with this many frames or packets.
  | noted           // It told the bridge of a peer's clock, or of a match that has expired.
  | throttled       // It was a broadcast that came too soon after others like it.
  | ignored         // It isn't the game's, it stays inside this home, or a bridge made it.
  | dropped(Problem)

pub type Problem =
  | damaged                 // A size or a checksum is wrong.
  | unknown_address(Ip)     // It's neither a local machine's address nor an alias that's in use.
  | sender_in_pool(Ip)      // A real machine has an address that's set aside for aliases.
  | unknown_player(Player)  // This home's network has no place for such a machine.
  | pool_full(Player)       // There's no alias left for a new player.
  | over_share(Player)      // An alias for a new player would take the sending home past its share.
  | not_a_peer(HomeId)      // There's no tunnel to that home.
  | unknown_clock           // An announcement couldn't be dated. That's usual once after a start.
  | outdated                // A newer announcement from that host has overtaken it.
  | misrouted               // It doesn't travel that way, or is about another home's match.

pub type Bridge {
  peers: List<HomeId>,
  is_peer: [Bool; 256],
  book: AddressBook,
  share: Size?,

  // The local players who've been heard playing since the start, and the machine that last spoke
  // for each. Nobody may be forgotten, since `extend_pool` could then cover their address.
  heard_players: Map<HostNumber, Mac> = Map(),

  throttle: Throttle,
  clock: OwnClock,
  peer_clocks: PeerClocks = PeerClocks(),
  listings: Map<Ip, Listing> = Map(),  // The key is the host's alias, so the pool limits the size.

  // Every outgoing frame and packet is built here.
  buffer: frames.Buffer = [0; frames.max_size],
}
  claim every home: HomeId { @is_peer[home] == @peers.has(home) }
  claim not @peers.has(@book.home)
  claim every host, _ in @heard_players { @book.network.address_of(host) is not none }

  // Only a peer's matches are listed, so no search finds those of a home that has left.
  claim every host, _ in @listings {
    @book.remote_player_at(host) is some(player) and @is_peer[player.home]
  }

  // No search finds a match that one home has announced for another.
  claim every alias, listing in @listings {
    @book.remote_player_at(alias) is some(sender)
      and is_hosted_in(@book, sender.home, listing.message)
  }

  claim every pub method except [add_peer, remove_peer] { @peers == old @peers }
  claim every pub method except [extend_pool] { @book.extends(old @book) }
  claim every pub method {
    @clock.started == old @clock.started and @share == old @share
  }

  // What these methods' own claims say of these fields is all that happens to them.
  claim every pub method except [from_tunnel, remove_peer] {
    identical(@listings, old @listings) and @peer_clocks.has_same_estimates(old @peer_clocks)
  }

  claim every pub method except [from_lan, from_tunnel] {
    @peer_clocks.has_same_histories(old @peer_clocks)
  }

  claim every pub method except [from_lan] {
    identical(@heard_players, old @heard_players) and identical(@book.occupied, old @book.occupied)
  }

  // A stamp that's been retired, as a home's are when it's added, never comes back into use.
  claim every pub method {
    every home: HomeId {
      every stamp: Reading {
        if (old @clock).has_retired(home, stamp) { @clock.has_retired(home, stamp) }
      }
    }
  }

  // No call refunds a home, or takes it past its share.
  claim every pub method {
    every home: HomeId {
      before = (old self).charge_of(home)
      before <= @charge_of(home)
        and if @share is some(share) { @charge_of(home) <= max(before, share) } else { true }
    }
  }

  claim every pub method except [from_tunnel] { @book.remote_players == (old @book).remote_players }

  // No call takes the address of a player who has been heard playing, or forgets that they were.
  claim every pub method {
    every host, _ in old @heard_players {
      player = Player { home: @book.home, host }
      @heard_players.has(host) and @address_of(player) == (old self).address_of(player)
    }
  }

  // No call changes anybody else's address, unless they're local and the pool is extended over it.
  claim every pub method {
    every anyone: Player {
      if (old self).address_of(anyone) is some(ip) {
        is_covered = anyone.home == @book.home and @book.network.is_in_pool(ip)
        @address_of(anyone) == if is_covered { none } else { ip }
      }
    }
  }

// The address that a player has in this home, which is an alias if they're remote.
pub fn Bridge.address_of(self, player: Player) -> Ip? { @book.address_of(player) }

// How many aliases a home's packets have taken, whether or not it's still a peer.
pub fn Bridge.charge_of(self, home: HomeId) -> Size {
  claim result == @book.charged_to.count(payer => payer == home)

  @book.charges[home]
}

// Handles a frame from this home's network. The bytes that `send` gets are only lent to it.
pub fn Bridge.from_lan(
  edit self,
  frame: [u8],
  now: MonotonicTime,
  send: fn(Route, [u8]),
) -> Outcome {
  spec message = frames.payload_of(frame)
  spec from = frames.source_of(frame)
  spec to = frames.destination_of(frame).ip
  spec is_heard = is_from_a_player(old @book, frame)
  spec is_search = is_heard and game.is_search(message)

  // What a bridge has put on a network never goes any further.
  claim before send_frame(made, _) { is_from_a_bridge(made) } except [send]
  claim if is_from_a_bridge(frame) { send_packet never called and send_frame never called } except [
    send,
  ]

  // A frame is an ARP reply, or a stored announcement that hasn't expired.
  claim before send_frame(made, _) {
    answers_arp(old @book, frame, made) or shows_live_match(old self, made, now)
  } except [send]

  // A packet is for a peer, and either asks for the time or holds this frame's message.
  claim before send_packet(peer, _, _) { (old @peers).has(peer) } except [send]
  claim before send_packet(peer, packet, _) {
    asks_the_time(packet) or carries(old @book, frame, peer, packet)
  } except [send]

  // An announcement crosses with a stamp from its receiver's clock.
  claim every send_packet(peer, packet, _) returned _ {
    if game.is_announcement(message) { asks_the_time(packet) or is_stamped(self, peer, packet) }
  } except [send]

  // A sound message does cross, once, unless it's a broadcast that's throttled.
  claim every peer in old @peers {
    if should_cross(old @book, frame, peer) {
      has_offered(self, message, peer) or (result is :throttled and @book.network.is_broadcast(to))
    }
  } except [send]

  claim send_packet.calls.size
    <= if @book.network.is_broadcast(to) { @peers.size } else { 1 } except [send]

  // A search is answered in this call, with one frame for each match that it asks for.
  claim if is_search {
    result is :answered(count)
      and count == search_for(self, to, game.version_in(message)).count_in(@listings)
      and count == send_frame.calls.size
      and send_packet never called
  } except [send]

  claim every host, listing in @listings {
    if is_search and search_for(self, to, game.version_in(message)).finds(host, listing) {
      has_answered(host, from)
    }
  } except [send]

  // An address in the pool or above it is occupied once a real machine is heard there, unless it's
  // already an alias.
  claim every ip: Ip {
    is_taken = shows_machine_at(frame, ip)
      and @book.network.first_alias <= u32(ip) < @book.network.broadcast
      and (old @book).remote_player_at(ip) is none
    @book.occupied.has(ip) == (is_taken or (old @book).occupied.has(ip))
  }

  // The caller is told of one that's in the pool, unless it asked by ARP for an alias.
  claim every ip: Ip {
    if shows_machine_at(frame, ip)
        and @book.network.first_alias <= u32(ip) <= @book.network.last_alias {
      if asks_for_alias(old @book, frame) {
        result == :answered(1)
      } else {
        result == :dropped(:sender_in_pool(ip))
      }
    }
  }

  // Messages for an address go to the machine that last spoke from it.
  claim every host: HostNumber {
    has_spoken = is_heard and @book.network.host_at(from.ip) == host
    @heard_players.get(host) == if has_spoken { from.mac } else { (old @heard_players).get(host) }
  }

  claim keeps_time(@clock, old @clock, now)
  claim every peer: HomeId { @clock.has_same_epoch(old @clock, peer) }

  @clock.advance(now)
  if is_from_a_bridge(frame) { return :ignored }
  if sender_within_reach(@book.network, frame) is some(ip) {
    @book.occupy(ip)
    if @book.network.is_in_pool(ip) { return @hear_from_pool(ip, frame, send) }
  }

  proof the_same_addresses_translate_alike(old @book, @book)
  match frames.parse(frame) {
    :udp(datagram) => @hear_datagram(datagram, now, send) catch problem { :dropped(problem) }
    :arp_request(request) => @answer_arp(request, send)
    :unsupported => :ignored
    :damaged => :dropped(:damaged)
  }
}

// Handles a packet from another home's bridge. The caller vouches for which home sent it.
pub fn Bridge.from_tunnel(
  edit self,
  home: HomeId,
  packet: [u8],
  now: MonotonicTime,
  send: fn(Route, [u8]),
) -> Outcome {
  spec newcomers = newcomers_in_packet(old @book, home, packet)
  spec refusal = first_misfit(old @book, old @share, home, newcomers)

  // Nothing goes back into a tunnel but a reading of the clock, for the packet's sender.
  claim before send_packet(to, reply, _) {
    to == home and tunnel.parse(reply) is :clock(_)
  } except [send]

  claim before send_frame(made, _) { is_from_a_bridge(made) } except [send]

  // A message gets an alias for each of its newcomers, or else it's dropped and gets none.
  claim if result is :dropped(_) {
    identical(@book, old @book)
  } else {
    @book.remote_players == (old @book).remote_players + newcomers
  }

  // They're all charged to the home that sent it.
  claim @book.is_charged_since(old @book, home)

  // A peer's sound message is delivered once, unless someone in it doesn't fit.
  claim send_frame.calls.size == if result is :delivered { 1 } else { 0 } except [send]
  claim if (old @peers).has(home) and should_arrive(old @book, packet) {
    if refusal is some(problem) { result == :dropped(problem) } else { result is :delivered }
  }

  // An announcement is only passed on if it hasn't expired, or is a withdrawal.
  claim before send_frame(made, _) {
    message = frames.payload_of(made)
    if game.is_announcement(message) and game.lifetime_in(message) != 0 {
      is_live_announcement(old @clock, home, packet, now)
    }
  } except [send]

  // Either way, its stamp is good, and it's now its host's listing.
  claim every send_frame(made, _) returned _ {
    if game.is_announcement(frames.payload_of(made)) {
      has_listed(self, home, packet, frames.source_of(made).ip)
    }
  } except [send]

  // My game never hears a home announce or withdraw another home's match.
  claim every send_frame(made, _) returned _ {
    message = frames.payload_of(made)
    if game.is_announcement(message) { is_hosted_in(@book, home, message) }
  } except [send]

  claim if (old @peers).has(home)
      and tunnel.parse(packet) is :announcement(announcement)
      and game.is_sound(announcement.message)
      and names_a_host_outside(home, announcement.message) {
    result == :dropped(:misrouted) and identical(@listings, old @listings)
  }

  // All that's ever stored is the packet's own announcement and stamp, and never over a newer one.
  claim every host: Ip {
    @listings.get(host) == (old @listings).get(host) or has_listed(self, home, packet, host)
  }

  claim every host, known in old @listings {
    @listings.get(host) is some(listing) and is_no_older(listing, known)
  }

  // A frame holds this packet's message.
  claim every send_frame(made, _) returned _ { delivers(self, home, packet, made) } except [send]

  // A peer's sound announcement is stored, unless it's overtaken or someone in it doesn't fit.
  claim if (old @peers).has(home) and should_be_listed(old self, home, packet, @clock.time) {
    if refusal is some(problem) {
      result == :dropped(problem)
    } else {
      is_up_to_date(self, home, packet)
    }
  }

  // Guests hear of it too, unless it's overtaken, or it's for a match that has since expired.
  claim if (old @peers).has(home) and should_be_listed(old self, home, packet, @clock.time) {
    (result is :delivered) == (refusal is none and is_news(self, old @listings, home, packet))
  }

  // An announcement from before its home was last added is never shown or stored.
  claim if tunnel.parse(packet) is :announcement(announcement)
      and (old @clock).has_retired(home, announcement.stamp) {
    result is :dropped(:unknown_clock | :not_a_peer(_) | :damaged | :misrouted)
      and identical(@listings, old @listings)
  }

  // A reading that's sent is the clock's own, and one that's kept is dated by its arrival.
  claim every send_packet(_, reply, _) returned _ {
    tells_the_time(reply, @clock.reading_for(home))
  } except [send]

  claim every peer: HomeId {
    @peer_clocks.estimate_for(peer) == (old @peer_clocks).estimate_for(peer)
      or (peer == home and has_noted(self, home, packet))
  }

  claim keeps_time(@clock, old @clock, now)

  // Whatever one home sends, the other homes' stamps are as good as they were.
  claim every other: HomeId { other == home or @clock.has_same_epoch(old @clock, other) }

  // A home that isn't a peer gets no answer, and changes nothing. Only time passes.
  claim if not (old @peers).has(home) {
    result == :dropped(:not_a_peer(home))
      and send_packet never called
      and send_frame never called
      and identical(self, Bridge { ..old self, clock: @clock })
      and @clock.has_same_epoch(old @clock, home)
  } except [send]

  @clock.advance(now)
  if not @is_peer[home] { return :dropped(:not_a_peer(home)) }
  match tunnel.parse(packet) {
    :relayed(relayed) => @deliver(home, relayed, send) catch problem { :dropped(problem) }
    :announcement(announcement) => {
      @receive_announcement(home, announcement, send) catch problem { :dropped(problem) }
    }
    :clock_wanted(asked) => {
      send_clock(@clock, home, :request(asked), send)
      :answered(1)
    }
    :clock(report) => @note_clock(home, report)
    :damaged => :dropped(:damaged)
  }
}

// From the home's network to the tunnels

fn Bridge.hear_datagram(
  edit self,
  datagram: Datagram,
  now: MonotonicTime,
  send: fn(Route, [u8]),
) -> Outcome {
  Datagram { from, to, from_port, to_port, payload } = datagram
  if from_port != game.udp_port or to_port != game.udp_port { return :ignored }

  network = @book.network
  recipient = @book.remote_player_at(to.ip)
  if recipient is none {
    if network.is_in_pool(to.ip) { fail Problem.unknown_address(to.ip) }
    if not network.is_broadcast(to.ip) { return :ignored }
  }

  sender = network.host_at(from.ip) else fail Problem.unknown_address(from.ip)
  message = game.parse(payload) else fail Problem.damaged
  @heard_players[sender] = from.mac

  if message.kind is :search { return @answer_search(from, to.ip, message.version(), send) }
  match recipient {
    some(player) => @tunnel_to_player(sender, player, message, send)
    none => @tunnel_broadcast(sender, message, now, send)
  }
}

fn Bridge.tunnel_to_player(
  edit self,
  from: HostNumber,
  to: Player,
  message: Message,
  send: fn(Route, [u8]),
) -> Outcome {
  if message.kind is :announce { fail Problem.misrouted }
  if not @is_peer[to.home] { fail Problem.not_a_peer(to.home) }
  start = tunnel.write_relayed_header(edit @buffer, from, to.host)
  end = start + message.bytes.size
  write_for_tunnel(@book, message, edit @buffer[start..end])
  prove tunnel.parse(@buffer[..end]) is :relayed(_)
  send_packet(to.home, @buffer[..end], send)
  :tunneled
}

fn Bridge.tunnel_broadcast(
  edit self,
  from: HostNumber,
  message: Message,
  now: MonotonicTime,
  send: fn(Route, [u8]),
) -> Outcome {
  claim every send_packet(peer, packet, _) returned _ {
    if game.is_announcement(message.bytes) {
      asks_the_time(packet) or is_stamped(self, peer, packet)
    }
  } except [send]

  claim send_packet.calls.size <= @peers.size except [send]
  claim if names_known_players(old @book, message.bytes) { succeeds }
  claim if succeeds {
    result is :throttled or every peer in @peers { has_offered(self, message.bytes, peer) }
  } except [send]

  if @peers.is_empty() { return :ignored }
  if message.kind is :announce { return @tunnel_announcement(from, message, now, send) }
  start = tunnel.write_relayed_header(edit @buffer, from, none)
  end = start + message.bytes.size
  write_for_tunnel(@book, message, edit @buffer[start..end])
  if not @throttle.lets_through(from, message, now) { return :throttled }
  for peer in @peers { send_packet(peer, @buffer[..end], send) }
  :tunneled
}

// An address that's nobody's here is refused, since it might be somebody's in another home.
fn write_for_tunnel(book: AddressBook, message: Message, edit out: [u8]) {
  require out.size == message.bytes.size

  claim if succeeds { is_translation(book, at_home: message.bytes, in_tunnel: out) }
  claim if names_known_players(book, message.bytes) { succeeds }

  spec var done = 0  // This counts the addresses that have been rewritten.
  message.rewrite(edit out, address => {
    invariant every n in 0..done {
      stands_for(book, game.address_in(out, n), game.address_in(message.bytes, n))
    }

    spec done += 1
    if address == game.nobody { return game.nobody }
    tunnel.field_of(book.player_at(Ip(address)) else fail Problem.unknown_address(Ip(address)))
  })
}

// From a tunnel to the home's network

fn Bridge.deliver(
  edit self,
  home: HomeId,
  relayed: tunnel.Relayed,
  send: fn(Route, [u8]),
) -> Outcome {
  proved require @is_peer[home]

  message = game.parse(relayed.message) else fail Problem.damaged

  // An announcement with no stamp could be of any age, and no bridge tunnels a search.
  if message.kind is :announce | :search { fail Problem.misrouted }
  to = if relayed.to is some(host) { @local_station(host) } else { frames.everyone }
  sender = Player { home, host: relayed.from }
  size = message.bytes.size
  edit out = @buffer[frames.payload_at..frames.payload_at + size]

  // Nearly every message is between known players, so newcomers are only sought if that fails.
  alias = write_for_home(@book, sender, message, edit out) catch _ {
    admit_all(edit @book, find_newcomers(@book, @share, sender, message), home)
    proof newcomers_are_all_that_is_missing(old @book, @book, sender, message.bytes)
    write_for_home(@book, sender, message, edit out)
  }

  prove not game.is_announcement(out)
  send_payload(edit @buffer, alias, to, size, send)
  :delivered
}

// Until a machine has spoken, as just after a restart, its frames go to every network card.
fn Bridge.local_station(self, host: HostNumber) -> Station {
  player = Player { home: @book.home, host }
  ip = @book.address_of(player) else fail Problem.unknown_player(player)
  Station { mac: @heard_players.get(host) else frames.everyone.mac, ip }
}

// Returns the sender's alias. It fails unless everyone in the message has an address already.
fn write_for_home(book: AddressBook, sender: Player, message: Message, edit out: [u8]) -> Ip {
  require out.size == message.bytes.size

  claim if succeeds { book.address_of(sender) == result }
  claim if succeeds { is_translation(book, at_home: out, in_tunnel: message.bytes) }
  claim succeeds == knows_everyone(book, sender, message.bytes)

  alias = book.address_of(sender) else fail Problem.unknown_player(sender)
  spec var done = 0  // This counts the addresses that have been rewritten.
  message.rewrite(edit out, field => {
    invariant every n in 0..done {
      stands_for(book, game.address_in(message.bytes, n), game.address_in(out, n))
    }

    spec done += 1
    if field == game.nobody { return game.nobody }
    player = tunnel.player_in(field) else fail Problem.damaged
    u32(book.address_of(player) else fail Problem.unknown_player(player))
  })

  alias
}
