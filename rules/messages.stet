// The words for claims on relaying, and what those claims add up to when two bridges are joined.

part of lanbridge

// What a packet or a frame may hold

// Whether an address field in a tunnel means the same as an address in the book's home.
spec fn stands_for(book: AddressBook, field: u32, address: u32) -> Bool {
  opaque
  if field == 0 { return address == 0 }
  tunnel.player_in(field) is some(player) and book.address_of(player) == Ip(address)
}

// Whether these are one message, as it is in the book's home and as it is in a tunnel.
spec fn is_translation(book: AddressBook, at_home: [u8], in_tunnel: [u8]) -> Bool {
  opaque
  game.are_alike(at_home, in_tunnel) and every n in 0..game.count_addresses(at_home) {
    stands_for(book, game.address_in(in_tunnel, n), game.address_in(at_home, n))
  }
}

proof fn the_same_addresses_translate_alike(one: AddressBook, other: AddressBook) {
  require every player: Player { one.address_of(player) == other.address_of(player) }

  claim every at_home: [u8] {
    every in_tunnel: [u8] {
      is_translation(one, at_home, in_tunnel) == is_translation(other, at_home, in_tunnel)
    }
  }
}

// Whether a packet for `peer` holds a frame's message, and names its sender and its recipient.
spec fn carries(book: AddressBook, frame: [u8], peer: HomeId, packet: [u8]) -> Bool {
  sender = book.player_at(frames.source_of(frame).ip)
  to = frames.destination_of(frame).ip
  message = frames.payload_of(frame)
  frames.is_on_port(frame, game.udp_port) and match tunnel.parse(packet) {
    :relayed(relayed) => {
      sender == Player { home: book.home, host: relayed.from }
        and is_translation(book, message, relayed.message)
        and if relayed.to is some(host) {
          book.player_at(to) == Player { home: peer, host }
        } else {
          book.network.is_broadcast(to)
        }
    }
    :announcement(announcement) => {
      sender == Player { home: book.home, host: announcement.from }
        and is_translation(book, message, announcement.message)
        and book.network.is_broadcast(to)
    }
    :clock_wanted(_) | :clock(_) | :damaged => false
  }
}

// Whether a frame holds the message of a packet from `home`, with the addresses of its sender and
// its recipient.
spec fn delivers(bridge: Bridge, home: HomeId, packet: [u8], frame: [u8]) -> Bool {
  match tunnel.parse(packet) {
    :relayed(relayed) => delivers_message(
      bridge,
      Player { home, host: relayed.from },
      relayed.to,
      relayed.message,
      frame,
    )
    :announcement(announcement) => delivers_message(
      bridge,
      Player { home, host: announcement.from },
      none,
      announcement.message,
      frame,
    )
    :clock_wanted(_) | :clock(_) | :damaged => false
  }
}

// `recipient` is none for a broadcast, and `message` is as it was in the tunnel.
spec fn delivers_message(
  bridge: Bridge,
  sender: Player,
  recipient: HostNumber?,
  message: [u8],
  frame: [u8],
) -> Bool {
  book = bridge.book
  to = frames.destination_of(frame)
  frames.is_on_port(frame, game.udp_port)
    and book.player_at(frames.source_of(frame).ip) == sender
    and is_translation(book, frames.payload_of(frame), message)
    and if recipient is some(host) {
      book.player_at(to.ip) == Player { home: book.home, host }
        and to.mac == (bridge.heard_players.get(host) else frames.everyone.mac)
    } else {
      to == frames.everyone
    }
}

// What has to get through

// Whether a frame is a sound message from a local machine, for an alias that's in use or for all.
spec fn is_from_a_player(book: AddressBook, frame: [u8]) -> Bool {
  to = frames.destination_of(frame).ip
  frames.parse(frame) is :udp(_)
    and not is_from_a_bridge(frame)
    and frames.is_on_port(frame, game.udp_port)
    and game.is_sound(frames.payload_of(frame))
    and book.network.host_at(frames.source_of(frame).ip) is not none
    and (book.network.is_broadcast(to) or book.remote_player_at(to) is not none)
}

// Whether a frame is a message that's meant for a peer's home.
spec fn should_cross(book: AddressBook, frame: [u8], peer: HomeId) -> Bool {
  to = frames.destination_of(frame).ip
  message = frames.payload_of(frame)
  is_from_a_player(book, frame)
    and not game.is_search(message)
    and names_known_players(book, message)
    and (book.network.is_broadcast(to)
      or (book.player_at(to)?.home == peer and not game.is_announcement(message)))
}

spec fn names_known_players(book: AddressBook, message: [u8]) -> Bool {
  opaque
  every n in 0..game.count_addresses(message) {
    address = game.address_in(message, n)
    address == 0 or book.player_at(Ip(address)) is not none
  }
}

// Whether this call has sent a peer a packet. A request for the time only counts if the message is
// an announcement, and can't be stamped yet.
spec fn has_offered(bridge: Bridge, message: [u8], peer: HomeId) -> Bool {
  needs_clock = game.is_announcement(message) and bridge.peer_clocks.estimate_for(peer) is none
  any send_packet(to, packet, _) returned _ {
    to == peer and (needs_clock or not asks_the_time(packet))
  }
}

// Whether a packet is a sound message that needs no stamp, for a possible local machine or for all.
spec fn should_arrive(book: AddressBook, packet: [u8]) -> Bool {
  tunnel.parse(packet) is :relayed(relayed)
    and game.is_sound(relayed.message)
    and not game.is_search(relayed.message)
    and not game.is_announcement(relayed.message)
    and names_possible_players(book, relayed.message)
    and if relayed.to is some(host) { book.network.address_of(host) is not none } else { true }
}

// Whether each address field of a message in a tunnel is empty, a remote player's, or one that a
// machine in the book's home could have.
spec fn names_possible_players(book: AddressBook, message: [u8]) -> Bool {
  opaque
  every n in 0..game.count_addresses(message) { is_possible(book, game.address_in(message, n)) }
}

spec fn is_possible(book: AddressBook, field: u32) -> Bool {
  field == 0
    or (tunnel.player_in(field) is some(player)
      and (player.home != book.home or book.network.address_of(player.host) is not none))
}

// From one home to another

// Say that one bridge has heard a frame and sent a packet, from which another has made a frame.
pub proof fn messages_arrive_as_sent(
  here: Bridge,
  there: Bridge,
  heard: [u8],
  packet: [u8],
  made: [u8],
) {
  spec sent = frames.payload_of(heard)
  spec arrived = frames.payload_of(made)
  spec sent_to = frames.destination_of(heard).ip
  spec arrived_at = frames.destination_of(made).ip

  require carries(here.book, heard, there.book.home, packet)
  require delivers(there, here.book.home, packet, made)

  claim game.are_alike(sent, arrived)
  claim is_one_player(here, frames.source_of(heard).ip, there, frames.source_of(made).ip)
  claim if here.book.network.is_broadcast(sent_to) {
    arrived_at == frames.everyone.ip
  } else {
    is_one_player(here, sent_to, there, arrived_at)
  }

  claim every n in 0..game.count_addresses(sent) {
    named = game.address_in(sent, n)
    seen = game.address_in(arrived, n)
    if named == 0 { seen == 0 } else { is_one_player(here, Ip(named), there, Ip(seen)) }
  }
}

// Whether an address in one home and an address in another are the same player's.
spec fn is_one_player(here: Bridge, one: Ip, there: Bridge, other: Ip) -> Bool {
  here.book.player_at(one) is some(player) and there.address_of(player) == other
}
