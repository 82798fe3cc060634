// The words in which lanbridge.stet's claims state the rules, and what those claims add up to when
// two bridges are joined. None of this is ever run.

part of lanbridge

// Whether an address field in a tunnel means the same as an address in the book's home.
spec fn stands_for(book: AddressBook, field: u32, address: u32) -> Bool {
  opaque
  if field == 0 { return address == 0 }
  tunnel.player_in(field) is some(player) and book.address_of(player) == Ip(address)
}

// Whether these are one message, as it is in the book's home and as it is in a tunnel.
spec fn is_translation(book: AddressBook, at_home: [u8], in_tunnel: [u8]) -> Bool {
  opaque
  game.are_alike(at_home, in_tunnel) and every n in 0..game.count_addresses(at_home) {
    stands_for(book, game.address_in(in_tunnel, n), game.address_in(at_home, n))
  }
}

// Whether a packet for `peer` holds a frame's message, and names its sender and its recipient.
spec fn carries(book: AddressBook, frame: [u8], peer: HomeId, packet: [u8]) -> Bool {
  sender = book.player_at(frames.source_of(frame).ip)
  to = frames.destination_of(frame).ip
  message = frames.payload_of(frame)
  frames.is_on_port(frame, game.udp_port) and match tunnel.parse(packet) {
    :relayed(relayed) => {
      sender == Player { home: book.home, host: relayed.from }
        and is_translation(book, message, relayed.message)
        and if relayed.to is some(host) {
          book.player_at(to) == Player { home: peer, host }
        } else {
          book.network.is_broadcast(to)
        }
    }
    :announcement(announcement) => {
      sender == Player { home: book.home, host: announcement.from }
        and is_translation(book, message, announcement.message)
        and book.network.is_broadcast(to)
    }
    :clock_wanted | :clock(_) | :damaged => false
  }
}

// Whether a frame holds the message of a packet from `home`, with the addresses of its sender and
// its recipient.
spec fn delivers(bridge: Bridge, home: HomeId, packet: [u8], frame: [u8]) -> Bool {
  book = bridge.book
  sender = book.player_at(frames.source_of(frame).ip)
  to = frames.destination_of(frame)
  message = frames.payload_of(frame)
  frames.is_on_port(frame, game.udp_port) and match tunnel.parse(packet) {
    :relayed(relayed) => {
      sender == Player { home, host: relayed.from }
        and is_translation(book, message, relayed.message)
        and if relayed.to is some(host) {
          book.player_at(to.ip) == Player { home: book.home, host }
            and to.mac == (bridge.local_macs.get(host) else frames.everyone.mac)
        } else {
          to == frames.everyone
        }
    }
    :announcement(announcement) => {
      sender == Player { home, host: announcement.from }
        and is_translation(book, message, announcement.message)
        and to == frames.everyone
    }
    :clock_wanted | :clock(_) | :damaged => false
  }
}

// Say that one bridge has heard a frame and sent a packet, from which another has made a frame.
pub proof fn messages_arrive_as_sent(
  here: Bridge,
  there: Bridge,
  heard: [u8],
  packet: [u8],
  made: [u8],
) {
  spec sent = frames.payload_of(heard)
  spec arrived = frames.payload_of(made)
  spec sent_to = frames.destination_of(heard).ip
  spec arrived_at = frames.destination_of(made).ip

  require carries(here.book, heard, there.book.home, packet)
  require delivers(there, here.book.home, packet, made)

  claim game.are_alike(sent, arrived)
  claim is_one_player(here, frames.source_of(heard).ip, there, frames.source_of(made).ip)
  claim if here.book.network.is_broadcast(sent_to) {
    arrived_at == frames.everyone.ip
  } else {
    is_one_player(here, sent_to, there, arrived_at)
  }

  claim every n in 0..game.count_addresses(sent) {
    named = game.address_in(sent, n)
    seen = game.address_in(arrived, n)
    if named == 0 { seen == 0 } else { is_one_player(here, Ip(named), there, Ip(seen)) }
  }
}

// Whether an address in one home and an address in another are the same player's.
spec fn is_one_player(here: Bridge, one: Ip, there: Bridge, other: Ip) -> Bool {
  here.book.player_at(one) is some(player) and there.address_of(player) == other
}
