// What a bridge does with a frame from its home's network, and how a message gets into a tunnel.

part of lanbridge

// Handles a frame from this home's network. The bytes that `send` gets are only lent to it.
pub fn Bridge.from_lan(
  edit self,
  frame: [u8],
  now: MonotonicTime,
  send: fn(Route, [u8]),
) -> Outcome {
  spec message = frames.payload_of(frame)
  spec from = frames.source_of(frame)
  spec to = frames.destination_of(frame).ip
  spec is_heard = is_from_a_player(old @book, frame)
  spec is_search = is_heard and game.is_search(message)

  // What a bridge has put on a network never goes any further.
  claim before send_frame(made, _) { is_from_a_bridge(made) } except [send]
  claim if is_from_a_bridge(frame) { send_packet never called and send_frame never called } except [
    send,
  ]

  // A frame is an ARP reply, or a stored announcement that hasn't expired.
  claim before send_frame(made, _) {
    answers_arp(old @book, frame, made) or shows_live_match(old self, made, now)
  } except [send]

  // A packet is for a peer, and either asks for the time or holds this frame's message.
  claim before send_packet(peer, _, _) { (old @peers).has(peer) } except [send]
  claim before send_packet(peer, packet, _) {
    asks_the_time(packet) or carries(old @book, frame, peer, packet)
  } except [send]

  // An announcement crosses with a stamp from its receiver's clock.
  claim every send_packet(peer, packet, _) returned _ {
    if game.is_announcement(message) { asks_the_time(packet) or is_stamped(self, peer, packet) }
  } except [send]

  // A sound message does cross, once, unless it's a broadcast that's throttled.
  claim every peer in old @peers {
    if should_cross(old @book, frame, peer) {
      has_offered(self, message, peer) or (result is :throttled and @book.network.is_broadcast(to))
    }
  } except [send]

  claim send_packet.calls.size
    <= if @book.network.is_broadcast(to) { @peers.size } else { 1 } except [send]

  // A search is answered in this call, with one frame for each match that it asks for.
  claim if is_search {
    result is :answered(count)
      and count == search_for(self, to, game.version_in(message)).count_in(@listings)
      and count == send_frame.calls.size
      and send_packet never called
  } except [send]

  claim every host, listing in @listings {
    if is_search and search_for(self, to, game.version_in(message)).finds(host, listing) {
      has_answered(host, from)
    }
  } except [send]

  // An address in the pool or above it is occupied once a real machine is heard there, unless it's
  // already an alias.
  claim every ip: Ip {
    is_taken = shows_machine_at(frame, ip)
      and @book.network.first_alias <= u32(ip) < @book.network.broadcast
      and (old @book).remote_player_at(ip) is none
    @book.occupied.has(ip) == (is_taken or (old @book).occupied.has(ip))
  }

  // The caller is told of one that's in the pool, unless it asked by ARP for an alias.
  claim every ip: Ip {
    if shows_machine_at(frame, ip)
        and @book.network.first_alias <= u32(ip) <= @book.network.last_alias {
      if asks_for_alias(old @book, frame) {
        result == :answered(1)
      } else {
        result == :dropped(:sender_in_pool(ip))
      }
    }
  }

  // Messages for an address go to the machine that last spoke from it.
  claim every host: HostNumber {
    has_spoken = is_heard and @book.network.host_at(from.ip) == host
    @heard_players.get(host) == if has_spoken { from.mac } else { (old @heard_players).get(host) }
  }

  claim keeps_time(@clock, old @clock, now)
  claim every peer: HomeId { @clock.has_same_epoch(old @clock, peer) }

  @clock.advance(now)
  if is_from_a_bridge(frame) { return :ignored }
  if sender_within_reach(@book.network, frame) is some(ip) {
    @book.occupy(ip)
    if @book.network.is_in_pool(ip) { return @hear_from_pool(ip, frame, send) }
  }

  proof the_same_addresses_translate_alike(old @book, @book)
  match frames.parse(frame) {
    :udp(datagram) => @hear_datagram(datagram, now, send) catch problem { :dropped(problem) }
    :arp_request(request) => @answer_arp(request, send)
    :unsupported => :ignored
    :damaged => :dropped(:damaged)
  }
}

fn Bridge.hear_datagram(
  edit self,
  datagram: Datagram,
  now: MonotonicTime,
  send: fn(Route, [u8]),
) -> Outcome {
  Datagram { from, to, from_port, to_port, payload } = datagram
  if from_port != game.udp_port or to_port != game.udp_port { return :ignored }

  network = @book.network
  recipient = @book.remote_player_at(to.ip)
  if recipient is none {
    if network.is_in_pool(to.ip) { fail Problem.unknown_address(to.ip) }
    if not network.is_broadcast(to.ip) { return :ignored }
  }

  sender = network.host_at(from.ip) else fail Problem.unknown_address(from.ip)
  message = game.parse(payload) else fail Problem.damaged
  @heard_players[sender] = from.mac

  if message.kind is :search { return @answer_search(from, to.ip, message.version(), send) }
  match recipient {
    some(player) => @tunnel_to_player(sender, player, message, send)
    none => @tunnel_broadcast(sender, message, now, send)
  }
}

fn Bridge.tunnel_to_player(
  edit self,
  from: HostNumber,
  to: Player,
  message: Message,
  send: fn(Route, [u8]),
) -> Outcome {
  if message.kind is :announce { fail Problem.misrouted }
  if not @is_peer[to.home] { fail Problem.not_a_peer(to.home) }
  start = tunnel.write_relayed_header(edit @buffer, from, to.host)
  end = start + message.bytes.size
  write_for_tunnel(@book, message, edit @buffer[start..end])
  prove tunnel.parse(@buffer[..end]) is :relayed(_)
  send_packet(to.home, @buffer[..end], send)
  :tunneled
}

// An announcement needs a stamp for each peer. One whose clock isn't known is asked for it instead.
fn Bridge.tunnel_broadcast(
  edit self,
  from: HostNumber,
  message: Message,
  now: MonotonicTime,
  send: fn(Route, [u8]),
) -> Outcome {
  claim every send_packet(peer, packet, _) returned _ {
    if game.is_announcement(message.bytes) {
      asks_the_time(packet) or is_stamped(self, peer, packet)
    }
  } except [send]

  claim send_packet.calls.size <= @peers.size except [send]
  claim if names_known_players(old @book, message.bytes) { succeeds }
  claim if succeeds {
    result is :throttled or every peer in @peers { has_offered(self, message.bytes, peer) }
  } except [send]

  if @peers.is_empty() { return :ignored }
  needs_stamp = message.kind is :announce
  start = if needs_stamp {
    tunnel.write_announcement_header(edit @buffer, from)
  } else {
    tunnel.write_relayed_header(edit @buffer, from, none)
  }

  end = start + message.bytes.size
  write_for_tunnel(@book, message, edit @buffer[start..end])
  if not @throttle.lets_through(from, message, now) { return :throttled }

  var outcome = Outcome.dropped(:unknown_clock)
  for at, peer in @peers {
    invariant @peer_clocks.has_same_estimates(old @peer_clocks)
    invariant every earlier in @peers[..at] { has_offered(self, message.bytes, earlier) }
    invariant holds_broadcast(@book, @buffer[..end], from, message.bytes)

    if needs_stamp {
      stamp = @peer_clocks.issue_stamp(peer, @clock.time) else {
        ask_for_clock(@clock, peer, send)
        continue
      }

      tunnel.stamp_announcement(edit @buffer, stamp)
    }

    send_packet(peer, @buffer[..end], send)
    outcome = :tunneled
  }

  outcome
}

// Whether a packet is a local player's broadcast, with the header that its kind needs.
spec fn holds_broadcast(book: AddressBook, packet: [u8], from: HostNumber, message: [u8]) -> Bool {
  if game.is_announcement(message) {
    tunnel.parse(packet) is :announcement(written)
      and written.from == from
      and is_translation(book, message, written.message)
  } else {
    tunnel.parse(packet) is :relayed(written)
      and written.from == from
      and written.to is none
      and is_translation(book, message, written.message)
  }
}

// An address that's nobody's here is refused, since it might be somebody's in another home.
fn write_for_tunnel(book: AddressBook, message: Message, edit out: [u8]) {
  require out.size == message.bytes.size

  claim if succeeds { is_translation(book, at_home: message.bytes, in_tunnel: out) }
  claim if names_known_players(book, message.bytes) { succeeds }

  spec var done = 0  // This counts the addresses that have been rewritten.
  message.rewrite(edit out, address => {
    invariant every n in 0..done {
      stands_for(book, game.address_in(out, n), game.address_in(message.bytes, n))
    }

    spec done += 1
    if address == game.nobody { return game.nobody }
    tunnel.field_of(book.player_at(Ip(address)) else fail Problem.unknown_address(Ip(address)))
  })
}
