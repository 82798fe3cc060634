// The words for claims on announcements and searches, and the proof that no match is shown late.

part of lanbridge

// Whose match it is

// Whether an announcement in a tunnel has a host who lives in some other home.
spec fn names_a_host_outside(home: HomeId, message: [u8]) -> Bool {
  tunnel.player_in(game.address_in(message, 0)) is some(host) and host.home != home
}

// Whether an announcement, as it is in the book's home, names nobody or a guest from `home` as
// host.
spec fn is_hosted_in(book: AddressBook, home: HomeId, message: [u8]) -> Bool {
  host = game.address_in(message, 0)
  host == 0 or (book.remote_player_at(Ip(host)) is some(player) and player.home == home)
}

// Which announcement is newer

// When an announcement was made, and for how many seconds.
spec data Term { stamp: Millis, lifetime: u8 }

spec fn term_of(listing: Listing) -> Term {
  Term { stamp: listing.announced, lifetime: game.lifetime_in(listing.message) }
}

spec fn term_in(announcement: tunnel.Announcement) -> Term {
  Term { stamp: announcement.stamp.time, lifetime: game.lifetime_in(announcement.message) }
}

// The newer of two announcements has the later stamp, or the same stamp and ends sooner.
spec fn Term.is_newer_than(self, other: Term) -> Bool {
  @stamp > other.stamp or (@stamp == other.stamp and @lifetime < other.lifetime)
}

// What has to be listed

// Whether a packet is a sound announcement of no other home's match, with a stamp of its sender's
// epoch that's between the start of that epoch and `time`.
spec fn should_be_listed(bridge: Bridge, home: HomeId, packet: [u8], time: Millis) -> Bool {
  tunnel.parse(packet) is :announcement(announcement)
    and game.is_sound(announcement.message)
    and game.is_announcement(announcement.message)
    and not names_a_host_outside(home, announcement.message)
    and names_possible_players(bridge.book, announcement.message)
    and announcement.stamp.epoch == bridge.clock.epochs[home]
    and bridge.clock.earliest[home] <= announcement.stamp.time <= time
}

// Whether the listing for the alias `host` is the announcement in a packet from `home`.
spec fn has_listed(bridge: Bridge, home: HomeId, packet: [u8], host: Ip) -> Bool {
  tunnel.parse(packet) is :announcement(announcement) and lists(bridge, home, announcement, host)
}

spec fn lists(bridge: Bridge, home: HomeId, announcement: tunnel.Announcement, host: Ip) -> Bool {
  bridge.book.player_at(host) == Player { home, host: announcement.from }
    and bridge.listings.get(host) is some(listing)
    and is_translation(bridge.book, listing.message, announcement.message)
    and listing.announced == announcement.stamp.time
    and announcement.stamp.epoch == bridge.clock.epochs[home]
    and announcement.stamp.time <= bridge.clock.time
}

// Whether an announcement's host is listed with that one, or a newer one.
spec fn is_up_to_date(bridge: Bridge, home: HomeId, packet: [u8]) -> Bool {
  tunnel.parse(packet) is :announcement(announcement)
    and bridge.address_of(Player { home, host: announcement.from }) is some(host)
    and bridge.listings.get(host) is some(listing)
    and (has_listed(bridge, home, packet, host)
      or term_of(listing).is_newer_than(term_in(announcement)))
}

// Whether an announcement withdraws a match or tells of one that's still open, and its host wasn't
// `listed` with a newer one.
spec fn is_news(bridge: Bridge, listed: Map<Ip, Listing>, home: HomeId, packet: [u8]) -> Bool {
  :announcement(announcement) = tunnel.parse(packet) else return false
  stamp = announcement.stamp.time
  lifetime = game.lifetime_in(announcement.message)
  is_overtaken = bridge.address_of(Player { home, host: announcement.from }) is some(host)
    and listed.get(host) is some(known)
    and term_of(known).is_newer_than(term_in(announcement))
  not is_overtaken
    and (lifetime == 0 or bridge.clock.time < min(stamp + 1000 * lifetime, clocks.last_millisecond))
}

// Searches

// What a search asks for, and when. `host` is none if it asks everyone.
spec data Search { host: Ip?, version: u8, time: Millis }

spec fn search_for(bridge: Bridge, to: Ip, version: u8) -> Search {
  host = if bridge.book.network.is_broadcast(to) { none } else { to }
  Search { host, version, time: bridge.clock.time }
}

spec fn Search.finds(self, host: Ip, listing: Listing) -> Bool {
  expiry = listing.announced + 1000 * game.lifetime_in(listing.message)
  game.version_in(listing.message) == @version
    and (@host is none or @host == host)
    and @time < min(expiry, clocks.last_millisecond)
}

spec fn Search.count_in(self, listings: Map<Ip, Listing>) -> Int {
  listings.entry_list().count(entry => @finds(entry.key, entry.value))
}

// Whether this call has sent the searcher a frame from the alias `host`.
spec fn has_answered(host: Ip, searcher: Station) -> Bool {
  any send_frame(made, _) returned _ {
    frames.source_of(made).ip == host and frames.destination_of(made) == searcher
  }
}

// Expiry

// Whether an announcement's lifetime is still running, at the exact time that the caller gave.
spec fn is_alive(message: [u8], stamp: Millis, clock: OwnClock, now: MonotonicTime) -> Bool {
  (now - clock.started).micros() < 1000 * stamp + 1_000_000 * game.lifetime_in(message)
}

// Whether a packet from `home` is an announcement that's stamped by this clock, and is still alive.
spec fn is_live_announcement(
  clock: OwnClock,
  home: HomeId,
  packet: [u8],
  now: MonotonicTime,
) -> Bool {
  tunnel.parse(packet) is :announcement(announcement)
    and announcement.stamp.epoch == clock.epochs[home]
    and is_alive(announcement.message, announcement.stamp.time, clock, now)
}

// Whether a frame holds the listing of the alias that it's from, and that's still alive.
spec fn shows_live_match(bridge: Bridge, frame: [u8], now: MonotonicTime) -> Bool {
  bridge.listings.get(frames.source_of(frame).ip) is some(listing)
    and frames.payload_of(frame) == listing.message
    and is_alive(listing.message, listing.announced, bridge.clock, now)
}

// A bridge as it was after a call, and the time that the call was given.
spec data After { bridge: Bridge, now: MonotonicTime }

// The story of one announcement, told in the words of the claims on `from_lan` and `from_tunnel`.
// Any other calls may come between its steps. The two homes' times needn't agree. By `keeps_time`,
// a clock hasn't passed a call's time unless some earlier call brought a later one.
pub proof fn no_match_is_shown_late(
  host_home: HomeId,
  guest_home: HomeId,
  replying: After,
  reply: [u8],
  noting: After,
  heard: [u8],
  stamping: After,
  packet: [u8],
  guest_time: MonotonicTime,
  storing: Bridge,
  showing: After,
  shown: [u8],
) {
  spec alias = frames.source_of(shown).ip

  // The guest's bridge sends a reading of its clock, which the host's bridge notes.
  require replying.bridge.clock.has_not_passed(replying.now)
  require tells_the_time(reply, replying.bridge.clock.reading_for(host_home))
  require noting.bridge.clock.has_reached(noting.now)
    and has_noted(noting.bridge, guest_home, reply)

  // Later, the host's bridge hears the announcement, and stamps it from that reading.
  require noting.now <= stamping.now and stamping.bridge.clock.has_not_passed(stamping.now)
  require stamping.bridge.clock.started == noting.bridge.clock.started
  require stamping.bridge.peer_clocks.estimate_for(guest_home)
    == noting.bridge.peer_clocks.estimate_for(guest_home)
  require game.is_announcement(frames.payload_of(heard))
  require carries(stamping.bridge.book, heard, guest_home, packet)
  require is_stamped(stamping.bridge, guest_home, packet)

  // At that moment it's `guest_time` in the guest's home, where time runs at most 0.1% slower.
  require 1000 * (guest_time - replying.now).micros() >= 999 * (stamping.now - noting.now).micros()

  // The guest's bridge, which hasn't restarted, passes it on as it arrives or answers a search.
  require showing.bridge.clock.started == replying.bridge.clock.started
  require is_live_announcement(showing.bridge.clock, host_home, packet, showing.now)
    or (has_listed(storing, host_home, packet, alias)
      and showing.bridge.listings.get(alias) == storing.listings.get(alias)
      and shows_live_match(showing.bridge, shown, showing.now))

  claim (showing.now - guest_time).micros() < 1_000_000 * game.lifetime_in(frames.payload_of(heard))
}
