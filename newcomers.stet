// Who gets an alias when a message brings in players who have none.
//
// An alias is never given back, so a message gets all that it needs or none. Finding its newcomers
// changes nothing, and they're only admitted once nothing else can drop it.

part of lanbridge

// The players who need an alias: the sender, and then those named. It fails at the first who can't
// have one.
fn find_newcomers(
  book: AddressBook,
  share: Size?,
  sender: Player,
  message: Message,
) -> List<Player> {
  spec all = newcomers_in(book, sender, message.bytes)
  spec count = game.count_addresses(message.bytes)
  spec misfit = first_misfit(book, share, sender.home, all)

  proved require sender.home != book.home

  claim if succeeds { result == all and misfit is none and can_admit(book, result) }
  claim if succeeds { names_possible_players(book, message.bytes) }
  claim if names_possible_players(book, message.bytes) {
    succeeds or (fails problem and misfit == problem)
  }

  // A restart may have lowered the share, so this can be negative.
  unspent = share.map(most => most - book.charges[sender.home])
  var newcomers = List<Player>()
  proof newcomers_only_grow(book, sender, message.bytes, 0, count)
  consider(book, unspent, sender, edit newcomers)
  for n in 0..message.address_count() {
    invariant newcomers == newcomers_among(book, sender, message.bytes, n)
    invariant first_misfit(book, share, sender.home, newcomers) is none
    invariant every player in newcomers { player.home != book.home }
    invariant every earlier in 0..n { is_possible(book, game.address_in(message.bytes, earlier)) }

    proof newcomers_only_grow(book, sender, message.bytes, n + 1, count)
    field = message.address(n)
    if field == game.nobody { continue }
    consider(book, unspent, tunnel.player_in(field) else fail Problem.damaged, edit newcomers)
  }

  newcomers
}

fn consider(book: AddressBook, unspent: Int?, player: Player, edit newcomers: List<Player>) {
  if book.address_of(player) is not none or newcomers.has(player) { return }
  if player.home == book.home { fail Problem.unknown_player(player) }
  if newcomers.size >= book.room { fail Problem.pool_full(player) }
  if unspent is some(most) and newcomers.size >= most { fail Problem.over_share(player) }
  newcomers.push(player)
}

fn admit_all(edit book: AddressBook, newcomers: [Player], payer: HomeId) {
  proved require can_admit(book, newcomers)

  claim book.extends(old book) and identical(book.occupied, old book.occupied)
  claim book.remote_players == old book.remote_players + newcomers
  claim book.is_charged_since(old book, payer)
  claim every player in newcomers { book.address_of(player) is not none }
  claim every ip: Ip {
    if (old book).remote_player_at(ip) is some(player) { book.remote_player_at(ip) == player }
  }

  claim every anyone: Player {
    newcomers.has(anyone) or book.address_of(anyone) == (old book).address_of(anyone)
  }

  for at, player in newcomers {
    invariant book.remote_players == old book.remote_players + newcomers[..at]
    invariant book.room == old book.room - at

    _ = book.admit(player, payer)
  }
}

// Whether these are different remote players who have no alias, and there's room for them all.
spec fn can_admit(book: AddressBook, newcomers: [Player]) -> Bool {
  newcomers.size <= book.room and every at, player in newcomers {
    player.home != book.home and book.address_of(player) is none and not newcomers[..at].has(player)
  }
}

proof fn newcomers_only_grow(
  book: AddressBook,
  sender: Player,
  message: [u8],
  fewer: Int,
  more: Int,
) {
  require 0 <= fewer <= more

  claim newcomers_among(book, sender, message, fewer)
    .is_prefix_of(newcomers_among(book, sender, message, more))

  if fewer < more { newcomers_only_grow(book, sender, message, fewer, more - 1) }
}

proof fn newcomers_are_all_that_is_missing(
  before: AddressBook,
  after: AddressBook,
  sender: Player,
  message: [u8],
) {
  require names_possible_players(before, message) and after.extends(before)
  require every player in newcomers_in(before, sender, message) {
    after.address_of(player) is not none
  }

  claim knows_everyone(after, sender, message)
}
