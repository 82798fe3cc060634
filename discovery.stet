// How players find matches in other homes.
//
// The game gives up on a search long before a tunnel could bring an answer. So searches never
// cross. Announcements do, and each bridge answers its own home's searches from those it has heard.
// They leave a home as other broadcasts do, by `tunnel_broadcast`, and arrive here.

part of lanbridge

// A remote host's latest announcement, with its addresses already rewritten for this home.
type Listing { announced: Millis, lifetime_seconds: u8, version: u8, message: List<u8> }
  where message.size <= frames.max_payload_size
  claim game.is_announcement(@message)
  claim @lifetime_seconds == game.lifetime_in(@message) and @version == game.version_in(@message)

// A clock that has run out stands still, so by then nothing may count as fresh.
fn Listing.is_fresh(self, now: Millis) -> Bool {
  now - @announced < 1000 * Int(@lifetime_seconds) and now < clocks.last_millisecond
}

// If the stamps tie, there's no telling which came last, so the one that ends sooner wins.
fn Listing.overtakes(self, announced: Millis, lifetime_seconds: u8) -> Bool {
  if @announced != announced { return @announced > announced }
  @lifetime_seconds < lifetime_seconds
}

// A search that's sent to an alias is for that host alone.
fn Bridge.answer_search(
  edit self,
  searcher: Station,
  asked: Ip,
  version: u8,
  send: fn(Route, [u8]),
) -> Outcome {
  spec search = search_for(old self, asked, version)

  claim result is :answered(count) and count == search.count_in(@listings)
  claim result is :answered(count) and count == send_frame.calls.size except [send]
  claim every host, listing in @listings {
    if search.finds(host, listing) { has_answered(host, searcher) }
  } except [send]

  is_for_all = @book.network.is_broadcast(asked)
  var answers: Size = 0
  for host, listing in @listings {
    is_wanted = listing.version == version and (is_for_all or host == asked)
    if is_wanted and listing.is_fresh(@clock.time) {
      advertise(edit @buffer, host, searcher, listing, send)
      answers += 1
    }
  }

  :answered(answers)
}

// The order of these steps decides which problem is reported. An announcement that's refused for
// its message gets no reply, and one that's refused for any reason takes no alias.
fn Bridge.receive_announcement(
  edit self,
  home: HomeId,
  announcement: tunnel.Announcement,
  send: fn(Route, [u8]),
) -> Outcome {
  proved require @is_peer[home]

  // It stores and broadcasts this announcement, and nothing else.
  claim every host: Ip {
    @listings.get(host) == (old @listings).get(host) or lists(self, home, announcement, host)
  }

  claim every send_frame(made, _) returned _ {
    delivers_message(
      self,
      Player { home, host: announcement.from },
      none,
      announcement.message,
      made,
    )
  } except [send]

  message = parse_announcement(home, announcement.message)
  announced = reply_to_stamp(edit @clock, home, announcement.stamp, send)
  sender = Player { home, host: announcement.from }
  newcomers = find_newcomers(@book, @share, sender, message)
  if @is_outdated(sender, announced, message) { fail Problem.outdated }

  admit_all(edit @book, newcomers, home)

  // Everyone in the message now has an address, so nothing can fail once aliases have been taken.
  proof newcomers_are_all_that_is_missing(old @book, @book, sender, message.bytes)
  (host, listing) = make_listing(@book, sender, announced, message)
  outcome = @broadcast_listing(host, listing, send)

  // An expired listing is kept too, or an older one that came late could undo a withdrawal.
  @listings[host] = listing
  outcome
}

// Fails unless the bytes are an announcement that `home` may make.
fn parse_announcement(home: HomeId, bytes: [u8]) -> Message {
  claim if succeeds { result.kind is :announce }

  message = game.parse(bytes) else fail Problem.damaged
  if message.kind is not :announce { fail Problem.misrouted }

  // The game goes by the host that's named, whoever the frame is from.
  if tunnel.player_in(message.address(0)) is some(named) and named.home != home {
    fail Problem.misrouted
  }

  message
}

fn Bridge.is_outdated(self, sender: Player, announced: Millis, message: Message) -> Bool {
  require message.kind is :announce

  @book.address_of(sender) is some(alias)
    and @listings.get(alias) is some(known)
    and known.overtakes(announced, message.lifetime_seconds())
}

// Rewrites an announcement for this home. Returns its sender's alias too.
fn make_listing(
  book: AddressBook,
  sender: Player,
  announced: Millis,
  message: Message,
) -> (Ip, Listing) {
  require message.kind is :announce
  proved require sender.home != book.home and not names_a_host_outside(sender.home, message.bytes)

  claim succeeds == knows_everyone(book, sender, message.bytes)
  claim if succeeds {
    (host, listing) = result
    book.address_of(sender) == host
      and book.remote_player_at(host) == sender
      and book.player_at(host) == sender
      and listing.announced == announced
      and listing.lifetime_seconds == game.lifetime_in(message.bytes)
      and is_translation(book, listing.message, message.bytes)
      and is_hosted_in(book, sender.home, listing.message)
  }

  var rewritten = List.filled(message.bytes.size, u8(0))
  host = write_for_home(book, sender, message, edit rewritten)
  listing = Listing {
    announced,
    lifetime_seconds: message.lifetime_seconds(),
    version: message.version(),
    message: rewritten,
  }

  (host, listing)
}

// The game keeps a list of its own, so it has to hear a withdrawal, however late that comes.
fn Bridge.broadcast_listing(
  edit self,
  host: Ip,
  listing: Listing,
  send: fn(Route, [u8]),
) -> Outcome {
  is_withdrawal = listing.lifetime_seconds == 0
  if not is_withdrawal and not listing.is_fresh(@clock.time) { return :noted }
  advertise(edit @buffer, host, frames.everyone, listing, send)
  :delivered
}

fn advertise(
  edit buffer: frames.Buffer,
  host: Ip,
  to: Station,
  listing: Listing,
  send: fn(Route, [u8]),
) {
  size = listing.message.size
  buffer[frames.payload_at..frames.payload_at + size].copy_from(listing.message)
  send_payload(edit buffer, host, to, size, send)
}
