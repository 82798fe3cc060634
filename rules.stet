// The words in which lanbridge.stet's claims state the rules, and what those claims add up to when
// two bridges are joined. None of this is ever run.

part of lanbridge

// What a packet or a frame may hold

// Whether an address field in a tunnel means the same as an address in the book's home.
spec fn stands_for(book: AddressBook, field: u32, address: u32) -> Bool {
  opaque
  if field == 0 { return address == 0 }
  tunnel.player_in(field) is some(player) and book.address_of(player) == Ip(address)
}

// Whether these are one message, as it is in the book's home and as it is in a tunnel.
spec fn is_translation(book: AddressBook, at_home: [u8], in_tunnel: [u8]) -> Bool {
  opaque
  game.are_alike(at_home, in_tunnel) and every n in 0..game.count_addresses(at_home) {
    stands_for(book, game.address_in(in_tunnel, n), game.address_in(at_home, n))
  }
}

proof fn the_same_addresses_translate_alike(one: AddressBook, other: AddressBook) {
  require every player: Player { one.address_of(player) == other.address_of(player) }

  claim every at_home: [u8] {
    every in_tunnel: [u8] {
      is_translation(one, at_home, in_tunnel) == is_translation(other, at_home, in_tunnel)
    }
  }
}

// Whether a packet for `peer` holds a frame's message, and names its sender and its recipient.
spec fn carries(book: AddressBook, frame: [u8], peer: HomeId, packet: [u8]) -> Bool {
  sender = book.player_at(frames.source_of(frame).ip)
  to = frames.destination_of(frame).ip
  message = frames.payload_of(frame)
  frames.is_on_port(frame, game.udp_port) and match tunnel.parse(packet) {
    :relayed(relayed) => {
      sender == Player { home: book.home, host: relayed.from }
        and is_translation(book, message, relayed.message)
        and if relayed.to is some(host) {
          book.player_at(to) == Player { home: peer, host }
        } else {
          book.network.is_broadcast(to)
        }
    }
    :announcement(announcement) => {
      sender == Player { home: book.home, host: announcement.from }
        and is_translation(book, message, announcement.message)
        and book.network.is_broadcast(to)
    }
    :clock_wanted(_) | :clock(_) | :damaged => false
  }
}

// Whether a frame holds the message of a packet from `home`, with the addresses of its sender and
// its recipient.
spec fn delivers(bridge: Bridge, home: HomeId, packet: [u8], frame: [u8]) -> Bool {
  book = bridge.book
  sender = book.player_at(frames.source_of(frame).ip)
  to = frames.destination_of(frame)
  message = frames.payload_of(frame)
  frames.is_on_port(frame, game.udp_port) and match tunnel.parse(packet) {
    :relayed(relayed) => {
      sender == Player { home, host: relayed.from }
        and is_translation(book, message, relayed.message)
        and if relayed.to is some(host) {
          book.player_at(to.ip) == Player { home: book.home, host }
            and to.mac == (bridge.heard_players.get(host) else frames.everyone.mac)
        } else {
          to == frames.everyone
        }
    }
    :announcement(announcement) => {
      sender == Player { home, host: announcement.from }
        and is_translation(book, message, announcement.message)
        and to == frames.everyone
    }
    :clock_wanted(_) | :clock(_) | :damaged => false
  }
}

// Whether `reply` answers an ARP request, and that's for an alias that's in use.
spec fn answers_arp(book: AddressBook, frame: [u8], reply: [u8]) -> Bool {
  frames.parse(frame) is :arp_request(request)
    and book.player_at(request.wanted) is some(player)
    and player.home != book.home
    and frames.is_arp_reply(reply, alias_station(request.wanted), request.asker)
}

// Say that one bridge has heard a frame and sent a packet, from which another has made a frame.
pub proof fn messages_arrive_as_sent(
  here: Bridge,
  there: Bridge,
  heard: [u8],
  packet: [u8],
  made: [u8],
) {
  spec sent = frames.payload_of(heard)
  spec arrived = frames.payload_of(made)
  spec sent_to = frames.destination_of(heard).ip
  spec arrived_at = frames.destination_of(made).ip

  require carries(here.book, heard, there.book.home, packet)
  require delivers(there, here.book.home, packet, made)

  claim game.are_alike(sent, arrived)
  claim is_one_player(here, frames.source_of(heard).ip, there, frames.source_of(made).ip)
  claim if here.book.network.is_broadcast(sent_to) {
    arrived_at == frames.everyone.ip
  } else {
    is_one_player(here, sent_to, there, arrived_at)
  }

  claim every n in 0..game.count_addresses(sent) {
    named = game.address_in(sent, n)
    seen = game.address_in(arrived, n)
    if named == 0 { seen == 0 } else { is_one_player(here, Ip(named), there, Ip(seen)) }
  }
}

// Whether an address in one home and an address in another are the same player's.
spec fn is_one_player(here: Bridge, one: Ip, there: Bridge, other: Ip) -> Bool {
  here.book.player_at(one) is some(player) and there.address_of(player) == other
}

// Real machines, and restarts

// Whether a frame that no bridge made comes from this address.
spec fn shows_machine_at(frame: [u8], ip: Ip) -> Bool {
  frames.sender_of(frame) is some(sender)
    and sender.ip == ip
    and not is_from_a_bridge(frame)
    and not 0x0243_5200_0000 <= sender.mac <= 0x0243_52ff_ffff
}

spec fn asks_for_alias(book: AddressBook, frame: [u8]) -> Bool {
  frames.parse(frame) is :arp_request(request) and book.remote_player_at(request.wanted) is not none
}

// Whether extending the pool to `last_alias` would cover a local host's address for the first time.
spec fn would_cover(network: Network, last_alias: Ip, host: HostNumber) -> Bool {
  network.last_alias < network.base + host <= u32(last_alias)
}

// Whether `ip` is the lowest address that would be covered, of those where a player has been heard.
spec fn is_lowest_covered(bridge: Bridge, last_alias: Ip, ip: Ip) -> Bool {
  network = bridge.book.network
  network.host_at(ip) is some(lowest)
    and bridge.heard_players.has(lowest)
    and would_cover(network, last_alias, lowest)
    and every host, _ in bridge.heard_players {
      if would_cover(network, last_alias, host) { lowest <= host }
    }
}

// Say that a start with a saved layout has been accepted, whatever its other settings were.
pub proof fn a_start_from_a_save_swaps_nobody(
  before: Bridge,
  settings: Settings,
  now: MonotonicTime,
  after: Bridge,
) {
  require settings.layout == before.layout()
  require identical(Bridge(settings, now), after) catch _ { false }

  claim every guest in before.remote_players() {
    after.address_of(guest) == before.address_of(guest)
  }

  // Other homes keep their aliases by `Player`, so each of mine has to stand for the same machine.
  claim after.book.home == before.book.home
  claim every host: HostNumber {
    mine = Player { home: before.book.home, host }
    if before.address_of(mine) is some(was) and after.address_of(mine) is some(ip) { ip == was }
  }
}

// Say that a bridge has restarted with the same home and first alias, from its saved players and
// passed-over addresses. This doesn't need the rest of a save, so it covers an old one too. The
// pool may have been extended, before they were saved or since.
pub proof fn a_restart_keeps_every_alias(
  before: Bridge,
  settings: Settings,
  now: MonotonicTime,
  after: Bridge,
) {
  require settings.remote_players == before.remote_players()
  require settings.passed_over == before.passed_over()
  require identical(Bridge(settings, now), after) catch _ { false }
  require after.book.home == before.book.home
  require after.book.network.first_alias == before.book.network.first_alias

  claim every player: Player {
    if player.home != before.book.home or after.book.network == before.book.network {
      after.address_of(player) == before.address_of(player)
    }
  }

  claim every ip: Ip {
    after.book.occupied.has(ip) == before.book.has_passed_over(ip)
  }

  addresses.a_restored_book_has_the_same_aliases(before.book, after.book)
}

// The share may be different after it.
pub proof fn a_restart_keeps_every_charge(
  before: Bridge,
  settings: Settings,
  now: MonotonicTime,
  after: Bridge,
) {
  require settings.remote_players == before.remote_players()
  require settings.charged_to == before.charged_to()
  require identical(Bridge(settings, now), after) catch _ { false }

  claim after.charged_to() == before.charged_to()
  claim every home: HomeId { after.charge_of(home) == before.charge_of(home) }
}

// Newcomers

// Whether the sender of a message in a tunnel, and everyone that it names, has an address.
spec fn knows_everyone(book: AddressBook, sender: Player, message: [u8]) -> Bool {
  opaque
  book.address_of(sender) is not none and every n in 0..game.count_addresses(message) {
    field = game.address_in(message, n)
    field == 0 or (tunnel.player_in(field) is some(player) and book.address_of(player) is not none)
  }
}

// Those who have no address, among a message's sender and then its first `count` address fields.
spec fn newcomers_among(book: AddressBook, sender: Player, message: [u8], count: Int) -> [Player] {
  claim every at, player in result {
    book.address_of(player) is none and not result[..at].has(player)
  }

  claim book.address_of(sender) is not none or result.has(sender)
  claim every n in 0..count {
    if tunnel.player_in(game.address_in(message, n)) is some(player) {
      book.address_of(player) is not none or result.has(player)
    }
  }

  claim if count <= game.count_addresses(message) and knows_everyone(book, sender, message) {
    result.is_empty()
  }

  if count <= 0 {
    return if book.address_of(sender) is none { [sender] } else { [] }
  }

  earlier = newcomers_among(book, sender, message, count - 1)
  player = tunnel.player_in(game.address_in(message, count - 1)) else return earlier
  if book.address_of(player) is none and not earlier.has(player) {
    earlier + [player]
  } else {
    earlier
  }
}

spec fn newcomers_in(book: AddressBook, sender: Player, message: [u8]) -> [Player] {
  newcomers_among(book, sender, message, game.count_addresses(message))
}

spec fn newcomers_in_packet(book: AddressBook, home: HomeId, packet: [u8]) -> [Player] {
  match tunnel.parse(packet) {
    :relayed(relayed) => newcomers_in(book, Player { home, host: relayed.from }, relayed.message)
    :announcement(announcement) => {
      newcomers_in(book, Player { home, host: announcement.from }, announcement.message)
    }
    :clock_wanted(_) | :clock(_) | :damaged => []
  }
}

// Why the newcomers in a message from `home` can't all have aliases, naming the first who doesn't
// fit.
spec fn first_misfit(
  book: AddressBook,
  share: Size?,
  home: HomeId,
  newcomers: [Player],
) -> Problem? {
  if share is some(most) {
    unspent = max(most - book.charges[home], 0)
    if unspent < book.room { return :over_share(try newcomers.get(unspent)) }
  }

  :pool_full(try newcomers.get(book.room))
}

// What has to get through

// Whether a frame is a sound message from a local machine, for an alias that's in use or for all.
spec fn is_from_a_player(book: AddressBook, frame: [u8]) -> Bool {
  to = frames.destination_of(frame).ip
  frames.parse(frame) is :udp(_)
    and not is_from_a_bridge(frame)
    and frames.is_on_port(frame, game.udp_port)
    and game.is_sound(frames.payload_of(frame))
    and book.network.host_at(frames.source_of(frame).ip) is not none
    and (book.network.is_broadcast(to) or book.remote_player_at(to) is not none)
}

// Whether a frame is a message that's meant for a peer's home.
spec fn should_cross(book: AddressBook, frame: [u8], peer: HomeId) -> Bool {
  to = frames.destination_of(frame).ip
  message = frames.payload_of(frame)
  is_from_a_player(book, frame)
    and not game.is_search(message)
    and names_known_players(book, message)
    and (book.network.is_broadcast(to)
      or (book.player_at(to)?.home == peer and not game.is_announcement(message)))
}

spec fn names_known_players(book: AddressBook, message: [u8]) -> Bool {
  opaque
  every n in 0..game.count_addresses(message) {
    address = game.address_in(message, n)
    address == 0 or book.player_at(Ip(address)) is not none
  }
}

// Whether this call has sent a peer a packet. A request for the time only counts if the message is
// an announcement, and can't be stamped yet.
spec fn has_offered(bridge: Bridge, message: [u8], peer: HomeId) -> Bool {
  needs_clock = game.is_announcement(message) and bridge.peer_clocks.estimate_for(peer) is none
  any send_packet(to, packet, _) returned _ {
    to == peer and (needs_clock or not asks_the_time(packet))
  }
}

// Whether a packet is a sound message that needs no stamp, for a possible local machine or for all.
spec fn should_arrive(book: AddressBook, packet: [u8]) -> Bool {
  tunnel.parse(packet) is :relayed(relayed)
    and game.is_sound(relayed.message)
    and not game.is_search(relayed.message)
    and not game.is_announcement(relayed.message)
    and names_possible_players(book, relayed.message)
    and if relayed.to is some(host) { book.network.address_of(host) is not none } else { true }
}

// Whether each address field of a message in a tunnel is empty, a remote player's, or one that a
// machine in the book's home could have.
spec fn names_possible_players(book: AddressBook, message: [u8]) -> Bool {
  opaque
  every n in 0..game.count_addresses(message) { is_possible(book, game.address_in(message, n)) }
}

spec fn is_possible(book: AddressBook, field: u32) -> Bool {
  field == 0
    or (tunnel.player_in(field) is some(player)
      and (player.home != book.home or book.network.address_of(player.host) is not none))
}

// Whether an announcement in a tunnel has a host who lives in some other home.
spec fn names_a_host_outside(home: HomeId, message: [u8]) -> Bool {
  tunnel.player_in(game.address_in(message, 0)) is some(host) and host.home != home
}

// Whether a packet is a sound announcement of no other home's match, with a stamp of its sender's
// epoch that's between the start of that epoch and `time`.
spec fn should_be_listed(bridge: Bridge, home: HomeId, packet: [u8], time: Millis) -> Bool {
  tunnel.parse(packet) is :announcement(announcement)
    and game.is_sound(announcement.message)
    and game.is_announcement(announcement.message)
    and not names_a_host_outside(home, announcement.message)
    and names_possible_players(bridge.book, announcement.message)
    and announcement.stamp.epoch == bridge.clock.epochs[home]
    and bridge.clock.earliest[home] <= announcement.stamp.time <= time
}

// When an announcement was made, and for how many seconds.
spec data Term { stamp: Millis, lifetime: u8 }

spec fn term_of(listing: Listing) -> Term {
  Term { stamp: listing.announced, lifetime: game.lifetime_in(listing.message) }
}

spec fn term_in(announcement: tunnel.Announcement) -> Term {
  Term { stamp: announcement.stamp.time, lifetime: game.lifetime_in(announcement.message) }
}

// The newer of two announcements has the later stamp, or the same stamp and ends sooner.
spec fn Term.is_newer_than(self, other: Term) -> Bool {
  @stamp > other.stamp or (@stamp == other.stamp and @lifetime < other.lifetime)
}

// Whether an announcement's host is listed with that one, or a newer one.
spec fn is_up_to_date(bridge: Bridge, home: HomeId, packet: [u8]) -> Bool {
  tunnel.parse(packet) is :announcement(announcement)
    and bridge.address_of(Player { home, host: announcement.from }) is some(host)
    and bridge.listings.get(host) is some(listing)
    and (has_listed(bridge, home, packet, host)
      or term_of(listing).is_newer_than(term_in(announcement)))
}

// Whether an announcement withdraws a match or tells of one that's still open, and its host wasn't
// `listed` with a newer one.
spec fn is_news(bridge: Bridge, listed: Map<Ip, Listing>, home: HomeId, packet: [u8]) -> Bool {
  :announcement(announcement) = tunnel.parse(packet) else return false
  stamp = announcement.stamp.time
  lifetime = game.lifetime_in(announcement.message)
  is_overtaken = bridge.address_of(Player { home, host: announcement.from }) is some(host)
    and listed.get(host) is some(known)
    and term_of(known).is_newer_than(term_in(announcement))
  not is_overtaken
    and (lifetime == 0 or bridge.clock.time < min(stamp + 1000 * lifetime, clocks.last_millisecond))
}

// Whether an announcement, as it is in the book's home, names nobody or a guest from `home` as
// host.
spec fn is_hosted_in(book: AddressBook, home: HomeId, message: [u8]) -> Bool {
  host = game.address_in(message, 0)
  host == 0 or (book.remote_player_at(Ip(host)) is some(player) and player.home == home)
}

// Searches

// What a search asks for, and when. `host` is none if it asks everyone.
spec data Search { host: Ip?, version: u8, time: Millis }

spec fn search_for(bridge: Bridge, to: Ip, version: u8) -> Search {
  host = if bridge.book.network.is_broadcast(to) { none } else { to }
  Search { host, version, time: bridge.clock.time }
}

spec fn Search.finds(self, host: Ip, listing: Listing) -> Bool {
  expiry = listing.announced + 1000 * game.lifetime_in(listing.message)
  game.version_in(listing.message) == @version
    and (@host is none or @host == host)
    and @time < min(expiry, clocks.last_millisecond)
}

spec fn Search.count_in(self, listings: Map<Ip, Listing>) -> Int {
  listings.entry_list().count(entry => @finds(entry.key, entry.value))
}

// Whether this call has sent the searcher a frame from the alias `host`.
spec fn has_answered(host: Ip, searcher: Station) -> Bool {
  any send_frame(made, _) returned _ {
    frames.source_of(made).ip == host and frames.destination_of(made) == searcher
  }
}

// Expiry

// Whether an announcement's lifetime is still running, at the exact time that the caller gave.
spec fn is_alive(message: [u8], stamp: Millis, clock: OwnClock, now: MonotonicTime) -> Bool {
  (now - clock.started).micros() < 1000 * stamp + 1_000_000 * game.lifetime_in(message)
}

// Whether a packet from `home` is an announcement that's stamped by this clock, and is still alive.
spec fn is_live_announcement(
  clock: OwnClock,
  home: HomeId,
  packet: [u8],
  now: MonotonicTime,
) -> Bool {
  tunnel.parse(packet) is :announcement(announcement)
    and announcement.stamp.epoch == clock.epochs[home]
    and is_alive(announcement.message, announcement.stamp.time, clock, now)
}

// Whether the listing for the alias `host` is the announcement in a packet from `home`.
spec fn has_listed(bridge: Bridge, home: HomeId, packet: [u8], host: Ip) -> Bool {
  tunnel.parse(packet) is :announcement(announcement)
    and bridge.book.player_at(host) == Player { home, host: announcement.from }
    and bridge.listings.get(host) is some(listing)
    and is_translation(bridge.book, listing.message, announcement.message)
    and listing.announced == announcement.stamp.time
    and announcement.stamp.epoch == bridge.clock.epochs[home]
    and announcement.stamp.time <= bridge.clock.time
}

// Whether a frame holds the listing of the alias that it's from, and that's still alive.
spec fn shows_live_match(bridge: Bridge, frame: [u8], now: MonotonicTime) -> Bool {
  bridge.listings.get(frames.source_of(frame).ip) is some(listing)
    and frames.payload_of(frame) == listing.message
    and is_alive(listing.message, listing.announced, bridge.clock, now)
}

// Whether a clock has moved on to `now`, and no further unless it was there already.
spec fn keeps_time(clock: OwnClock, before: OwnClock, now: MonotonicTime) -> Bool {
  clock.has_reached(now)
    and clock.time >= before.time
    and (clock.time == before.time or clock.has_not_passed(now))
}

spec fn asks_the_time(packet: [u8]) -> Bool { tunnel.parse(packet) is :clock_wanted(_) }

spec fn tells_the_time(packet: [u8], reading: Reading) -> Bool {
  tunnel.parse(packet) is :clock(report) and report.reading == reading
}

// Whether a bridge knows a peer's clock by the reading in a packet, which has just arrived.
spec fn has_noted(bridge: Bridge, peer: HomeId, packet: [u8]) -> Bool {
  tunnel.parse(packet) is :clock(Report { reading, .. })
    and bridge.peer_clocks.estimate_for(peer) == Estimate { reading, arrived: bridge.clock.time }
}

// Whether a packet is an announcement that's stamped from what a bridge knows of a peer's clock.
spec fn is_stamped(bridge: Bridge, peer: HomeId, packet: [u8]) -> Bool {
  tunnel.parse(packet) is :announcement(announcement)
    and bridge.peer_clocks.estimate_for(peer) is some(estimate)
    and announcement.stamp == estimate.stamp(bridge.clock.time)
}

// A bridge as it was after a call, and the time that the call was given.
spec data After { bridge: Bridge, now: MonotonicTime }

// The story of one announcement, told in the words of the claims on `from_lan` and `from_tunnel`.
// Any other calls may come between its steps. The two homes' times needn't agree. By `keeps_time`,
// a clock hasn't passed a call's time unless some earlier call brought a later one.
pub proof fn no_match_is_shown_late(
  host_home: HomeId,
  guest_home: HomeId,
  replying: After,
  reply: [u8],
  noting: After,
  heard: [u8],
  stamping: After,
  packet: [u8],
  guest_time: MonotonicTime,
  storing: Bridge,
  showing: After,
  shown: [u8],
) {
  spec alias = frames.source_of(shown).ip

  // The guest's bridge sends a reading of its clock, which the host's bridge notes.
  require replying.bridge.clock.has_not_passed(replying.now)
  require tells_the_time(reply, replying.bridge.clock.reading_for(host_home))
  require noting.bridge.clock.has_reached(noting.now)
    and has_noted(noting.bridge, guest_home, reply)

  // Later, the host's bridge hears the announcement, and stamps it from that reading.
  require noting.now <= stamping.now and stamping.bridge.clock.has_not_passed(stamping.now)
  require stamping.bridge.clock.started == noting.bridge.clock.started
  require stamping.bridge.peer_clocks.estimate_for(guest_home)
    == noting.bridge.peer_clocks.estimate_for(guest_home)
  require game.is_announcement(frames.payload_of(heard))
  require carries(stamping.bridge.book, heard, guest_home, packet)
  require is_stamped(stamping.bridge, guest_home, packet)

  // At that moment it's `guest_time` in the guest's home, where time runs at most 0.1% slower.
  require 1000 * (guest_time - replying.now).micros() >= 999 * (stamping.now - noting.now).micros()

  // The guest's bridge, which hasn't restarted, passes it on as it arrives or answers a search.
  require showing.bridge.clock.started == replying.bridge.clock.started
  require is_live_announcement(showing.bridge.clock, host_home, packet, showing.now)
    or (has_listed(storing, host_home, packet, alias)
      and showing.bridge.listings.get(alias) == storing.listings.get(alias)
      and shows_live_match(showing.bridge, shown, showing.now))

  claim (showing.now - guest_time).micros() < 1_000_000 * game.lifetime_in(frames.payload_of(heard))
}
