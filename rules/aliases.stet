// The words for claims on who gets an alias, and on whose address is left alone.

part of lanbridge

// Newcomers

// Whether the sender of a message in a tunnel, and everyone that it names, has an address.
spec fn knows_everyone(book: AddressBook, sender: Player, message: [u8]) -> Bool {
  opaque
  book.address_of(sender) is not none and every n in 0..game.count_addresses(message) {
    field = game.address_in(message, n)
    field == 0 or (tunnel.player_in(field) is some(player) and book.address_of(player) is not none)
  }
}

// Those who have no address, among a message's sender and then its first `count` address fields.
spec fn newcomers_among(book: AddressBook, sender: Player, message: [u8], count: Int) -> [Player] {
  claim every at, player in result {
    book.address_of(player) is none and not result[..at].has(player)
  }

  claim book.address_of(sender) is not none or result.has(sender)
  claim every n in 0..count {
    if tunnel.player_in(game.address_in(message, n)) is some(player) {
      book.address_of(player) is not none or result.has(player)
    }
  }

  claim if count <= game.count_addresses(message) and knows_everyone(book, sender, message) {
    result.is_empty()
  }

  if count <= 0 {
    return if book.address_of(sender) is none { [sender] } else { [] }
  }

  earlier = newcomers_among(book, sender, message, count - 1)
  player = tunnel.player_in(game.address_in(message, count - 1)) else return earlier
  if book.address_of(player) is none and not earlier.has(player) {
    earlier + [player]
  } else {
    earlier
  }
}

spec fn newcomers_in(book: AddressBook, sender: Player, message: [u8]) -> [Player] {
  newcomers_among(book, sender, message, game.count_addresses(message))
}

spec fn newcomers_in_packet(book: AddressBook, home: HomeId, packet: [u8]) -> [Player] {
  match tunnel.parse(packet) {
    :relayed(relayed) => newcomers_in(book, Player { home, host: relayed.from }, relayed.message)
    :announcement(announcement) => {
      newcomers_in(book, Player { home, host: announcement.from }, announcement.message)
    }
    :clock_wanted(_) | :clock(_) | :damaged => []
  }
}

// Why the newcomers in a message from `home` can't all have aliases, naming the first who doesn't
// fit.
spec fn first_misfit(
  book: AddressBook,
  share: Size?,
  home: HomeId,
  newcomers: [Player],
) -> Problem? {
  if share is some(most) {
    unspent = max(most - book.charges[home], 0)
    if unspent < book.room { return :over_share(try newcomers.get(unspent)) }
  }

  :pool_full(try newcomers.get(book.room))
}

// Real machines and ARP

// Whether a frame that no bridge made comes from this address.
spec fn shows_machine_at(frame: [u8], ip: Ip) -> Bool {
  frames.sender_of(frame) is some(sender)
    and sender.ip == ip
    and not is_from_a_bridge(frame)
    and not 0x0243_5200_0000 <= sender.mac <= 0x0243_52ff_ffff
}

spec fn asks_for_alias(book: AddressBook, frame: [u8]) -> Bool {
  frames.parse(frame) is :arp_request(request) and book.remote_player_at(request.wanted) is not none
}

// Whether `reply` answers an ARP request, and that's for an alias that's in use.
spec fn answers_arp(book: AddressBook, frame: [u8], reply: [u8]) -> Bool {
  frames.parse(frame) is :arp_request(request)
    and book.player_at(request.wanted) is some(player)
    and player.home != book.home
    and frames.is_arp_reply(reply, alias_station(request.wanted), request.asker)
}

// Extending the pool

// Whether extending the pool to `last_alias` would cover a local host's address for the first time.
spec fn would_cover(network: Network, last_alias: Ip, host: HostNumber) -> Bool {
  network.last_alias < network.base + host <= u32(last_alias)
}

// Whether `ip` is the lowest address that would be covered, of those where a player has been heard.
spec fn is_lowest_covered(bridge: Bridge, last_alias: Ip, ip: Ip) -> Bool {
  network = bridge.book.network
  network.host_at(ip) is some(lowest)
    and bridge.heard_players.has(lowest)
    and would_cover(network, last_alias, lowest)
    and every host, _ in bridge.heard_players {
      if would_cover(network, last_alias, host) { lowest <= host }
    }
}
