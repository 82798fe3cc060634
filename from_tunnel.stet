// What a bridge does with a packet from a tunnel, and how a message gets onto its home's network.

part of lanbridge

// Handles a packet from another home's bridge. The caller vouches for which home sent it.
pub fn Bridge.from_tunnel(
  edit self,
  home: HomeId,
  packet: [u8],
  now: MonotonicTime,
  send: fn(Route, [u8]),
) -> Outcome {
  spec newcomers = newcomers_in_packet(old @book, home, packet)
  spec refusal = first_misfit(old @book, old @share, home, newcomers)

  // Nothing goes back into a tunnel but a reading of the clock, for the packet's sender.
  claim before send_packet(to, reply, _) {
    to == home and tunnel.parse(reply) is :clock(_)
  } except [send]

  claim before send_frame(made, _) { is_from_a_bridge(made) } except [send]

  // A message gets an alias for each of its newcomers, or else it's dropped and gets none.
  claim if result is :dropped(_) {
    identical(@book, old @book)
  } else {
    @book.remote_players == (old @book).remote_players + newcomers
  }

  // They're all charged to the home that sent it.
  claim @book.is_charged_since(old @book, home)

  // A peer's sound message is delivered once, unless someone in it doesn't fit.
  claim send_frame.calls.size == if result is :delivered { 1 } else { 0 } except [send]
  claim if (old @peers).has(home) and should_arrive(old @book, packet) {
    if refusal is some(problem) { result == :dropped(problem) } else { result is :delivered }
  }

  // An announcement is only passed on if it hasn't expired, or is a withdrawal.
  claim before send_frame(made, _) {
    message = frames.payload_of(made)
    if game.is_announcement(message) and game.lifetime_in(message) != 0 {
      is_live_announcement(old @clock, home, packet, now)
    }
  } except [send]

  // Either way, its stamp is good, and it's now its host's listing.
  claim every send_frame(made, _) returned _ {
    if game.is_announcement(frames.payload_of(made)) {
      has_listed(self, home, packet, frames.source_of(made).ip)
    }
  } except [send]

  // My game never hears a home announce or withdraw another home's match.
  claim every send_frame(made, _) returned _ {
    message = frames.payload_of(made)
    if game.is_announcement(message) { is_hosted_in(@book, home, message) }
  } except [send]

  claim if (old @peers).has(home)
      and tunnel.parse(packet) is :announcement(announcement)
      and game.is_sound(announcement.message)
      and names_a_host_outside(home, announcement.message) {
    result == :dropped(:misrouted) and identical(@listings, old @listings)
  }

  // All that's ever stored is the packet's own announcement and stamp, and never over a newer one.
  claim every host: Ip {
    @listings.get(host) == (old @listings).get(host) or has_listed(self, home, packet, host)
  }

  claim every host, known in old @listings {
    @listings.get(host) is some(listing) and not term_of(known).is_newer_than(term_of(listing))
  }

  // A frame holds this packet's message.
  claim every send_frame(made, _) returned _ { delivers(self, home, packet, made) } except [send]

  // A peer's sound announcement is stored, unless it's overtaken or someone in it doesn't fit.
  claim if (old @peers).has(home) and should_be_listed(old self, home, packet, @clock.time) {
    if refusal is some(problem) {
      result == :dropped(problem)
    } else {
      is_up_to_date(self, home, packet)
    }
  }

  // Guests hear of it too, unless it's overtaken, or it's for a match that has since expired.
  claim if (old @peers).has(home) and should_be_listed(old self, home, packet, @clock.time) {
    (result is :delivered) == (refusal is none and is_news(self, old @listings, home, packet))
  }

  // An announcement from before its home was last added is never shown or stored.
  claim if tunnel.parse(packet) is :announcement(announcement)
      and (old @clock).has_retired(home, announcement.stamp) {
    result is :dropped(:unknown_clock | :not_a_peer(_) | :damaged | :misrouted)
      and identical(@listings, old @listings)
  }

  // A reading that's sent is the clock's own, and one that's kept is dated by its arrival.
  claim every send_packet(_, reply, _) returned _ {
    tells_the_time(reply, @clock.reading_for(home))
  } except [send]

  claim every peer: HomeId {
    @peer_clocks.estimate_for(peer) == (old @peer_clocks).estimate_for(peer)
      or (peer == home and has_noted(self, home, packet))
  }

  claim keeps_time(@clock, old @clock, now)

  // Whatever one home sends, the other homes' stamps are as good as they were.
  claim every other: HomeId { other == home or @clock.has_same_epoch(old @clock, other) }

  // A home that isn't a peer gets no answer, and changes nothing. Only time passes.
  claim if not (old @peers).has(home) {
    result == :dropped(:not_a_peer(home))
      and send_packet never called
      and send_frame never called
      and identical(self, Bridge { ..old self, clock: @clock })
      and @clock.has_same_epoch(old @clock, home)
  } except [send]

  @clock.advance(now)
  if not @is_peer[home] { return :dropped(:not_a_peer(home)) }
  match tunnel.parse(packet) {
    :relayed(relayed) => @deliver(home, relayed, send) catch problem { :dropped(problem) }
    :announcement(announcement) => {
      @receive_announcement(home, announcement, send) catch problem { :dropped(problem) }
    }
    :clock_wanted(asked) => {
      send_clock(@clock, home, :request(asked), send)
      :answered(1)
    }
    :clock(report) => @note_clock(home, report)
    :damaged => :dropped(:damaged)
  }
}

fn Bridge.deliver(
  edit self,
  home: HomeId,
  relayed: tunnel.Relayed,
  send: fn(Route, [u8]),
) -> Outcome {
  proved require @is_peer[home]

  claim every send_frame(made, _) returned _ {
    delivers_message(self, Player { home, host: relayed.from }, relayed.to, relayed.message, made)
  } except [send]

  message = game.parse(relayed.message) else fail Problem.damaged

  // An announcement with no stamp could be of any age, and no bridge tunnels a search.
  if message.kind is :announce | :search { fail Problem.misrouted }
  to = if relayed.to is some(host) { @local_station(host) } else { frames.everyone }
  sender = Player { home, host: relayed.from }
  size = message.bytes.size
  edit out = @buffer[frames.payload_at..frames.payload_at + size]

  // Nearly every message is between known players, so newcomers are only sought if that fails.
  alias = write_for_home(@book, sender, message, edit out) catch _ {
    admit_all(edit @book, find_newcomers(@book, @share, sender, message), home)
    proof newcomers_are_all_that_is_missing(old @book, @book, sender, message.bytes)
    write_for_home(@book, sender, message, edit out)
  }

  prove not game.is_announcement(out)
  send_payload(edit @buffer, alias, to, size, send)
  :delivered
}

// Until a machine has spoken, as just after a restart, its frames go to every network card.
fn Bridge.local_station(self, host: HostNumber) -> Station {
  player = Player { home: @book.home, host }
  ip = @book.address_of(player) else fail Problem.unknown_player(player)
  Station { mac: @heard_players.get(host) else frames.everyone.mac, ip }
}

// Returns the sender's alias. It fails unless everyone in the message has an address already.
fn write_for_home(book: AddressBook, sender: Player, message: Message, edit out: [u8]) -> Ip {
  require out.size == message.bytes.size

  claim if succeeds { book.address_of(sender) == result }
  claim if succeeds { is_translation(book, at_home: out, in_tunnel: message.bytes) }
  claim succeeds == knows_everyone(book, sender, message.bytes)

  alias = book.address_of(sender) else fail Problem.unknown_player(sender)
  spec var done = 0  // This counts the addresses that have been rewritten.
  message.rewrite(edit out, field => {
    invariant every n in 0..done {
      stands_for(book, game.address_in(message.bytes, n), game.address_in(out, n))
    }

    spec done += 1
    if field == game.nobody { return game.nobody }
    player = tunnel.player_in(field) else fail Problem.damaged
    u32(book.address_of(player) else fail Problem.unknown_player(player))
  })

  alias
}
