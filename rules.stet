// The words in which lanbridge.stet's claims state the rules. None of this is ever run.

part of lanbridge

// Whether an address field in a tunnel means the same as an address in the book's home.
spec fn stands_for(book: AddressBook, field: u32, address: u32) -> Bool {
  opaque
  if field == 0 { return address == 0 }
  tunnel.player_in(field) is some(player) and book.address_of(player) == Ip(address)
}

// Whether these are one message, as it is in the book's home and as it is in a tunnel.
spec fn is_translation(book: AddressBook, at_home: [u8], in_tunnel: [u8]) -> Bool {
  game.are_alike(at_home, in_tunnel) and every n in 0..game.count_addresses(at_home) {
    stands_for(book, game.address_in(in_tunnel, n), game.address_in(at_home, n))
  }
}
