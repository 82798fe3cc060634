// How players find matches in other homes.
//
// The game gives up on a search long before a tunnel could bring an answer. So searches never
// cross. Announcements do, and each bridge answers its own home's searches from those it has heard.

part of lanbridge

// A remote host's latest announcement, with its addresses already rewritten for this home.
type Listing { announced: Millis, lifetime_seconds: u8, version: u8, message: List<u8> }
  where message.size <= frames.max_payload_size
  claim game.is_announcement(@message)
  claim @lifetime_seconds == game.lifetime_in(@message) and @version == game.version_in(@message)

// A clock that has run out stands still, so by then nothing may count as fresh.
fn Listing.is_fresh(self, now: Millis) -> Bool {
  now - @announced < 1000 * Int(@lifetime_seconds) and now < clocks.last_millisecond
}

// If the stamps tie, there's no telling which came last, so the one that ends sooner wins.
fn Listing.overtakes(self, announced: Millis, lifetime_seconds: u8) -> Bool {
  if @announced != announced { return @announced > announced }
  @lifetime_seconds < lifetime_seconds
}

// A search that's sent to an alias is for that host alone.
fn Bridge.answer_search(
  edit self,
  searcher: Station,
  asked: Ip,
  version: u8,
  send: fn(Route, [u8]),
) -> Outcome {
  spec search = search_for(old self, asked, version)

  claim result is :answered(count) and count == search.count_in(@listings)
  claim result is :answered(count) and count == send_frame.calls.size except [send]
  claim every host, listing in @listings {
    if search.finds(host, listing) { has_answered(host, searcher) }
  } except [send]

  is_for_all = @book.network.is_broadcast(asked)
  var answers: Size = 0
  for host, listing in @listings {
    is_wanted = listing.version == version and (is_for_all or host == asked)
    if is_wanted and listing.is_fresh(@clock.time) {
      advertise(edit @buffer, host, searcher, listing, send)
      answers += 1
    }
  }

  :answered(answers)
}

fn Bridge.receive_announcement(
  edit self,
  home: HomeId,
  announcement: tunnel.Announcement,
  send: fn(Route, [u8]),
) -> Outcome {
  proved require @is_peer[home]

  message = game.parse(announcement.message) else fail Problem.damaged
  if message.kind is not :announce { fail Problem.misrouted }

  // The game goes by the host that's named, whoever the frame is from.
  if tunnel.player_in(message.address(0)) is some(named) and named.home != home {
    fail Problem.misrouted
  }

  announced = reply_to_stamp(edit @clock, home, announcement.stamp, send)
  sender = Player { home, host: announcement.from }
  newcomers = find_newcomers(@book, @share, sender, message)
  if @book.address_of(sender) is some(alias)
      and @listings.get(alias) is some(known)
      and known.overtakes(announced, message.lifetime_seconds()) {
    fail Problem.outdated
  }

  admit_all(edit @book, newcomers, home)
  proof newcomers_are_all_that_is_missing(old @book, @book, sender, message.bytes)
  var rewritten = List.filled(message.bytes.size, u8(0))
  host = write_for_home(@book, sender, message, edit rewritten)
  listing = Listing {
    announced,
    lifetime_seconds: message.lifetime_seconds(),
    version: message.version(),
    message: rewritten,
  }

  // An expired listing is kept too, or an older one that came late could undo a withdrawal.
  prove @book.remote_player_at(host) == sender and @book.player_at(host) == sender
  prove is_translation(@book, listing.message, announcement.message)
  prove is_hosted_in(@book, home, listing.message)
  prove announcement.stamp.epoch == @clock.epochs[home] and announced == announcement.stamp.time
  @listings[host] = listing

  // The game keeps a list of its own, so it has to hear a withdrawal, however late that comes.
  is_withdrawal = listing.lifetime_seconds == 0
  if not is_withdrawal and not listing.is_fresh(@clock.time) { return :noted }
  prove listing.lifetime_seconds == game.lifetime_in(announcement.message)
  prove is_withdrawal
    or @clock.time < announcement.stamp.time + 1000 * game.lifetime_in(announcement.message)
  advertise(edit @buffer, host, frames.everyone, listing, send)
  :delivered
}

fn advertise(
  edit buffer: frames.Buffer,
  host: Ip,
  to: Station,
  listing: Listing,
  send: fn(Route, [u8]),
) {
  size = listing.message.size
  buffer[frames.payload_at..frames.payload_at + size].copy_from(listing.message)
  send_payload(edit buffer, host, to, size, send)
}
