// Says which address each player has in one home.
//
// A local player has their own. A remote player gets the next alias from a pool that the home has
// set aside, and keeps it for good: a running game may still remember any alias that it has seen.

must not panic

import ../frames { Ip }

pub type HomeId = u8

// A machine's position in its own network, such as 10 for 192.168.1.10 in 192.168.1.0/24. It has 24
// bits, which is enough for the largest private network.
pub type HostNumber = u32 where 1 <= it < 1 << 24

// Names a player in the same way in every home.
pub data Player { home: HomeId, host: HostNumber }

// A home's range of addresses, and the pool of aliases inside it.
pub data Network { base: u32, first_alias: u32, last_alias: u32, broadcast: u32 }
  where base < first_alias <= last_alias < broadcast and broadcast - base < 1 << 24

pub fn Network.is_broadcast(self, ip: Ip) -> Bool {
  claim result == (u32(ip) == @broadcast or u32(ip) == 0xffff_ffff)

  u32(ip) == @broadcast or ip == frames.everyone.ip
}

pub fn Network.is_in_pool(self, ip: Ip) -> Bool { @first_alias <= u32(ip) <= @last_alias }

pub fn Network.pool_size(self) -> Int { Int(@last_alias - @first_alias) + 1 }

// Returns none unless a real machine in this home could have the address.
pub fn Network.host_at(self, ip: Ip) -> HostNumber? {
  if @base < u32(ip) < @broadcast and not @is_in_pool(ip) { u32(ip) - @base } else { none }
}

pub fn Network.address_of(self, host: HostNumber) -> Ip? {
  if host >= @broadcast - @base { return none }
  ip = Ip(@base + host)
  if @is_in_pool(ip) { none } else { ip }
}

// A remote player's slot is their position in `remote_players`, and that of their alias in the
// pool.
pub type AddressBook {
  pub readonly home: HomeId,
  pub readonly network: Network,
  pub readonly remote_players: List<Player> = [],
  slots: Map<Player, u32> = Map(),
}
  claim @remote_players.size <= @network.pool_size()
  claim every slot, player in @remote_players {
    player.home != @home and @slots.get(player) is some(found) and found == slot
  }
  claim every player, slot in @slots { @remote_players.get(slot) == player }

pub fn AddressBook.new(home: HomeId, network: Network) -> AddressBook {
  AddressBook { home, network }
}

pub fn AddressBook.address_of(self, player: Player) -> Ip? {
  if player.home == @home { return @network.address_of(player.host) }
  Ip(@network.first_alias + try @slots.get(player))
}

pub fn AddressBook.remote_player_at(self, ip: Ip) -> Player? {
  @remote_players.get(Int(u32(ip)) - @network.first_alias)
}

pub fn AddressBook.player_at(self, ip: Ip) -> Player? {
  host = @network.host_at(ip) else return @remote_player_at(ip)
  Player { home: @home, host }
}

// Whether this book differs from an earlier one only by having more remote players.
pub spec fn AddressBook.extends(self, earlier: AddressBook) -> Bool {
  @home == earlier.home
    and @network == earlier.network
    and earlier.remote_players.is_prefix_of(@remote_players)
}

// Like `address_of`, but first gives a new remote player an alias, if the pool has one left.
pub fn AddressBook.admit(edit self, player: Player) -> Ip? {
  claim result == @address_of(player)
  claim if player.home != @home and old @remote_players.size < @network.pool_size() {
    result is not none
  }

  // Nobody's address ever changes.
  claim @extends(old self)
  claim every anyone: Player {
    if (old self).address_of(anyone) is some(ip) { @address_of(anyone) == ip }
  }

  known = @address_of(player)
  if known is not none or player.home == @home { return known }
  if @remote_players.size >= @network.pool_size() { return none }

  slot = u32(@remote_players.size)
  @slots[player] = slot
  @remote_players.push(player)
  Ip(@network.first_alias + slot)
}

// This holds across a restart too, if the new book starts with the old one's players.
pub proof fn addresses_are_stable(earlier: AddressBook, later: AddressBook, player: Player) {
  require later.extends(earlier)

  claim if earlier.address_of(player) is some(ip) { later.address_of(player) == ip }
}

pub proof fn no_address_is_shared(book: AddressBook, one: Player, other: Player) {
  require one != other

  claim if book.address_of(one) is some(ip) { book.address_of(other) != ip }
}

// What's sent to a player's address is for that player, and for nobody else.
pub proof fn lookups_agree(book: AddressBook, player: Player, ip: Ip) {
  claim (book.address_of(player) == ip) == (book.player_at(ip) == player)
}

// So an alias can't clash with a machine that has never spoken, such as a printer.
pub proof fn aliases_stay_in_the_pool(book: AddressBook, player: Player) {
  require player.home != book.home

  claim if book.address_of(player) is some(ip) {
    book.network.first_alias <= u32(ip) <= book.network.last_alias
  }
}

// A local player has their own address, which is never in the pool, and every machine outside the
// pool can play.
pub proof fn local_players_keep_their_addresses(book: AddressBook, host: HostNumber) {
  spec network = book.network
  spec own = network.base + host
  spec is_usable = own < network.broadcast and not network.first_alias <= own <= network.last_alias

  claim match book.address_of(Player { home: book.home, host }) {
    some(ip) => is_usable and u32(ip) == own
    none => not is_usable
  }
}

// The whole pool can be used.
pub proof fn a_full_pool_has_no_gaps(book: AddressBook, ip: Ip) {
  require book.remote_players.size == book.network.pool_size()
  require book.network.first_alias <= u32(ip) <= book.network.last_alias

  claim book.player_at(ip) is not none
}
