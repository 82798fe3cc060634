// Who gets an alias when a message brings in players who have none.
//
// An alias is never given back, so a message gets all that it needs or none. Finding its newcomers
// changes nothing, and they're only admitted once nothing else can drop it.

part of lanbridge

// The players who need an alias: the sender, and then those named. It fails at the first who can't
// have one.
fn find_newcomers(
  book: AddressBook,
  share: Size?,
  sender: Player,
  message: Message,
) -> List<Player> {
  // A restart may have lowered the share, so this can be negative.
  unspent = share.map(most => most - book.charges[sender.home])
  var newcomers = List<Player>()
  consider(book, unspent, sender, edit newcomers)
  for n in 0..message.address_count() {
    field = message.address(n)
    if field == game.nobody { continue }
    consider(book, unspent, tunnel.player_in(field) else fail Problem.damaged, edit newcomers)
  }

  newcomers
}

fn consider(book: AddressBook, unspent: Int?, player: Player, edit newcomers: List<Player>) {
  if book.address_of(player) is not none or newcomers.has(player) { return }
  if player.home == book.home { fail Problem.unknown_player(player) }
  if newcomers.size >= book.room { fail Problem.pool_full(player) }
  if unspent is some(most) and newcomers.size >= most { fail Problem.over_share(player) }
  newcomers.push(player)
}

fn admit_all(edit book: AddressBook, newcomers: [Player], payer: HomeId) {
  for player in newcomers { _ = book.admit(player, payer) }
}
