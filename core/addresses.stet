// Says which address each player has in one home.
//
// A local player has their own. A remote player gets the lowest free address in a pool that the
// home has set aside, and keeps it for good: a running game may still remember any alias that it
// has seen.

must not panic

import ../frames { Ip }

pub type HomeId = u8

// A machine's position in its own network, such as 10 for 192.168.1.10 in 192.168.1.0/24. It has 24
// bits, which is enough for the largest private network.
pub type HostNumber = u32 where 1 <= it < 1 << 24

// Names a player in the same way in every home.
pub data Player { home: HomeId, host: HostNumber }

// A home's range of addresses, and the pool of aliases inside it.
pub data Network { base: u32, first_alias: u32, last_alias: u32, broadcast: u32 }
  where base < first_alias <= last_alias < broadcast and broadcast - base < 1 << 24

pub fn Network.is_broadcast(self, ip: Ip) -> Bool {
  claim result == (u32(ip) == @broadcast or u32(ip) == 0xffff_ffff)

  u32(ip) == @broadcast or ip == frames.everyone.ip
}

pub fn Network.is_in_pool(self, ip: Ip) -> Bool { @first_alias <= u32(ip) <= @last_alias }

pub fn Network.pool_size(self) -> Int { Int(@last_alias - @first_alias) + 1 }

// Returns none unless a real machine in this home could have the address.
pub fn Network.host_at(self, ip: Ip) -> HostNumber? {
  if @base < u32(ip) < @broadcast and not @is_in_pool(ip) { u32(ip) - @base } else { none }
}

pub fn Network.address_of(self, host: HostNumber) -> Ip? {
  if host >= @broadcast - @base { return none }
  ip = Ip(@base + host)
  if @is_in_pool(ip) { none } else { ip }
}

// A slot is the position of an address in the pool.
pub type AddressBook {
  pub readonly home: HomeId,
  pub readonly network: Network,
  pub readonly remote_players: List<Player> = [],

  // The home that's charged for each of those players, and how many each home is charged for.
  pub readonly charged_to: List<HomeId> = [],
  pub readonly charges: [Size; 256] = [0; 256],

  // Where real machines have been heard, apart from addresses that were aliases by then.
  pub readonly occupied: Set<Ip> = Set(),

  // How many more aliases can be given out. To count them for each message could take seconds.
  pub readonly room: Size,

  slots: Map<Player, u32> = Map(),
  holders: List<Holder> = [],  // Who has each slot, up to the next one to try for a newcomer.
}
  claim @charged_to.size == @remote_players.size
  claim every home: HomeId { @charges[home] == @charged_to.count(payer => payer == home) }
  claim @holders.size <= @network.pool_size()
  claim @room == count_unoccupied(@network, @occupied, from: @holders.size)
  claim every slot, holder in @holders {
    (holder is :machine) == @occupied.has(Ip(u32(@network.first_alias + slot)))
  }
  claim every slot, holder in @holders {
    if holder is :player(player) { @slots.get(player) is some(found) and found == slot }
  }
  claim every player, slot in @slots {
    @holders.get(slot) == Holder.player(player) and @remote_players.has(player)
  }
  claim every player in @remote_players { player.home != @home and @slots.has(player) }
  claim every at, player in @remote_players {
    every earlier in 0..at { @slots[@remote_players[earlier]] < @slots[player] }
  }

type Holder = player(Player) | machine

spec fn count_unoccupied(network: Network, occupied: Set<Ip>, from: Int) -> Int {
  claim result >= 0

  if not 0 <= from < network.pool_size() { return 0 }
  is_occupied = occupied.has(Ip(u32(network.first_alias + from)))
  count_unoccupied(network, occupied, from + 1) + if is_occupied { 0 } else { 1 }
}

pub fn AddressBook.new(home: HomeId, network: Network) -> AddressBook {
  AddressBook { home, network, room: network.pool_size() }
}

pub fn AddressBook.address_of(self, player: Player) -> Ip? {
  if player.home == @home { return @network.address_of(player.host) }
  Ip(@network.first_alias + try @slots.get(player))
}

pub fn AddressBook.remote_player_at(self, ip: Ip) -> Player? {
  :player(player) = try @holders.get(Int(u32(ip)) - @network.first_alias) else return none
  player
}

pub fn AddressBook.player_at(self, ip: Ip) -> Player? {
  host = @network.host_at(ip) else return @remote_player_at(ip)
  Player { home: @home, host }
}

pub fn AddressBook.aliases(self) -> List<(Player, Ip)> {
  claim result.size == @remote_players.size
  claim every at, player in @remote_players {
    result[at].0 == player and @address_of(player) == result[at].1
  }

  @remote_players.map(player => (player, Ip(@network.first_alias + @slots[player])))
}

// The occupied addresses that are below some alias. Only a new alias can add to them.
pub fn AddressBook.passed_over(self) -> List<Ip> {
  claim every ip: Ip { result.has(ip) == @has_passed_over(ip) }

  newest = @remote_players.last() else return []
  highest_alias = @network.first_alias + @slots[newest]
  @occupied.keys().filter(ip => u32(ip) < highest_alias)
}

pub spec fn AddressBook.has_passed_over(self, ip: Ip) -> Bool {
  @occupied.has(ip) and any player in @remote_players {
    @address_of(player) is some(alias) and u32(ip) < u32(alias)
  }
}

// Keeps an address from being given out. If it's an alias already, its player keeps it.
pub fn AddressBook.occupy(edit self, ip: Ip) {
  claim @remote_players == old @remote_players and @charged_to == old @charged_to
  claim @holders == old @holders
  claim every other: Ip {
    @occupied.has(other)
      == ((old @occupied).has(other) or (other == ip and @remote_player_at(ip) is none))
  }

  if @remote_player_at(ip) is not none or @occupied.has(ip) { return }
  @occupied.add(ip)
  if @network.is_in_pool(ip) { @room -= 1 }
}

// Makes the pool reach further up. Any of its new addresses that are occupied add no room.
pub fn AddressBook.extend_pool(edit self, last_alias: u32) {
  proved require @network.last_alias < last_alias < @network.broadcast

  claim @is_widened(old self, last_alias)

  old_last = @network.last_alias
  taken = @occupied.count(ip => old_last < u32(ip) <= last_alias)
  proof a_longer_pool_adds_its_free_addresses(@network, last_alias, @occupied, @holders.size)
  @network = Network { ..@network, last_alias }
  @room += Int(last_alias - old_last) - taken
}

// Whether this is an earlier book in all but its last alias, and the room that follows from that.
pub spec fn AddressBook.is_widened(self, earlier: AddressBook, last_alias: u32) -> Bool {
  @network.last_alias == last_alias
    and @network.first_alias == earlier.network.first_alias
    and @network.base == earlier.network.base
    and @network.broadcast == earlier.network.broadcast
    and @home == earlier.home
    and @remote_players == earlier.remote_players
    and @charged_to == earlier.charged_to
    and @holders == earlier.holders
    and identical(@slots, earlier.slots)
    and identical(@occupied, earlier.occupied)
}

proof fn a_longer_pool_adds_its_free_addresses(
  network: Network,
  last_alias: u32,
  occupied: Set<Ip>,
  from: Int,
) {
  spec added = last_alias - network.last_alias
  spec taken = occupied.count(ip => network.last_alias < u32(ip) <= last_alias)

  require network.last_alias < last_alias < network.broadcast, 0 <= from <= network.pool_size()

  claim count_unoccupied(Network { ..network, last_alias }, occupied, from)
    == count_unoccupied(network, occupied, from) + added - taken

  // The room in a pool is its size, less the addresses in it that are occupied.
  room_is_what_is_not_occupied(network, occupied, from)

  // The same goes for the longer pool, so the two differ only by the added addresses.
  room_is_what_is_not_occupied(Network { ..network, last_alias }, occupied, from)
}

proof fn room_is_what_is_not_occupied(network: Network, occupied: Set<Ip>, from: Int) {
  require 0 <= from <= network.pool_size()
  decreases network.pool_size() - from

  claim count_unoccupied(network, occupied, from)
    == network.pool_size()
      - from
      - occupied.count(ip => network.first_alias + from <= u32(ip) <= network.last_alias)

  if from < network.pool_size() { room_is_what_is_not_occupied(network, occupied, from + 1) }
}

// Whether this book has all the aliases and charges of an earlier one.
pub spec fn AddressBook.extends(self, earlier: AddressBook) -> Bool {
  @home == earlier.home
    and @network == earlier.network
    and earlier.remote_players.is_prefix_of(@remote_players)
    and earlier.charged_to.is_prefix_of(@charged_to)
    and earlier.holders.is_prefix_of(@holders)
}

// Whether every alias that's been given out since an earlier book is charged to `payer`.
pub spec fn AddressBook.is_charged_since(self, earlier: AddressBook, payer: HomeId) -> Bool {
  added = @remote_players.size - earlier.remote_players.size
  every home: HomeId {
    @charges[home] == earlier.charges[home] + if home == payer { added } else { 0 }
  }
}

// Like `address_of`, but first gives a new remote player an alias, if the pool has one left, and
// charges it to `payer`.
pub fn AddressBook.admit(edit self, player: Player, payer: HomeId) -> Ip? {
  spec is_new = (old self).address_of(player) is none

  claim result == @address_of(player)
  claim if player.home != @home { (result is none) == (is_new and old @room == 0) }
  claim if is_new and result is not none {
    @remote_players == old @remote_players + [player]
      and @charged_to == old @charged_to + [payer]
      and @room == old @room - 1
  }

  claim @is_charged_since(old self, payer) and identical(@occupied, old @occupied)
  claim every other: Player {
    other == player or @address_of(other) == (old self).address_of(other)
  }

  // Nobody's address ever changes.
  claim @extends(old self)
  claim every anyone: Player {
    if (old self).address_of(anyone) is some(ip) { @address_of(anyone) == ip }
  }

  known = @address_of(player)
  if known is not none or player.home == @home { return known }

  slot = try @skip_to_free_slot()
  @slots[player] = slot
  @holders.push(:player(player))
  @remote_players.push(player)
  @charged_to.push(payer)
  @charges[payer] += 1
  @room -= 1
  Ip(@network.first_alias + slot)
}

fn AddressBook.skip_to_free_slot(edit self) -> u32? {
  for slot in @holders.size..@network.pool_size() {
    if not @occupied.has(Ip(@network.first_alias + u32(slot))) { return u32(slot) }
    @holders.push(:machine)
  }

  none
}

pub proof fn addresses_are_stable(earlier: AddressBook, later: AddressBook, player: Player) {
  require later.extends(earlier)

  claim if earlier.address_of(player) is some(ip) { later.address_of(player) == ip }
}

// So whoever has an address had it before any machine was heard there.
pub proof fn no_alias_is_occupied(book: AddressBook, player: Player) {
  require player.home != book.home

  claim if book.address_of(player) is some(alias) { not book.occupied.has(alias) }
}

// No free address is below an alias, so each newcomer got the lowest.
pub proof fn only_occupied_addresses_are_skipped(book: AddressBook, player: Player, ip: Ip) {
  require player.home != book.home
  require book.address_of(player) is some(alias)
    and book.network.first_alias <= u32(ip) < u32(alias)

  claim book.player_at(ip) is not none or book.occupied.has(ip)
}

// Whether a new book has been given an old one's players, and the addresses that it passed over.
pub spec fn AddressBook.restores(self, saved: AddressBook) -> Bool {
  @home == saved.home
    and @network.first_alias == saved.network.first_alias
    and @remote_players == saved.remote_players
    and every ip: Ip { @occupied.has(ip) == saved.has_passed_over(ip) }
}

pub proof fn a_restored_book_has_the_same_aliases(saved: AddressBook, restored: AddressBook) {
  require restored.restores(saved)

  claim every player: Player {
    player.home == saved.home or restored.address_of(player) == saved.address_of(player)
  }

  first_slots_agree(saved, restored, saved.remote_players.size)
}

// If a player had a lower slot in one book, an earlier player would have that slot in the other.
proof fn first_slots_agree(saved: AddressBook, restored: AddressBook, count: Int) {
  spec players = saved.remote_players

  require restored.restores(saved), 0 <= count <= players.size

  claim every at in 0..count { restored.slots[players[at]] == saved.slots[players[at]] }

  if count > 0 {
    first_slots_agree(saved, restored, count - 1)

    before = saved.slots[players[count - 1]]
    after = restored.slots[players[count - 1]]
    prove if after < before { saved.holders[after] is :player(_) }
    prove if before < after { restored.holders[before] is :player(_) }
  }
}

pub proof fn no_address_is_shared(book: AddressBook, one: Player, other: Player) {
  require one != other

  claim if book.address_of(one) is some(ip) { book.address_of(other) != ip }
}

// What's sent to a player's address is for that player, and for nobody else.
pub proof fn lookups_agree(book: AddressBook, player: Player, ip: Ip) {
  claim (book.address_of(player) == ip) == (book.player_at(ip) == player)
}

// So an alias can't clash with a machine that has never spoken, such as a printer.
pub proof fn aliases_stay_in_the_pool(book: AddressBook, player: Player) {
  require player.home != book.home

  claim if book.address_of(player) is some(ip) {
    book.network.first_alias <= u32(ip) <= book.network.last_alias
  }
}

// A local player has their own address, which is never in the pool, and every machine outside the
// pool can play.
pub proof fn local_players_keep_their_addresses(book: AddressBook, host: HostNumber) {
  spec network = book.network
  spec own = network.base + host
  spec is_usable = own < network.broadcast and not network.first_alias <= own <= network.last_alias

  claim match book.address_of(Player { home: book.home, host }) {
    some(ip) => is_usable and u32(ip) == own
    none => not is_usable
  }
}

// All of the pool that isn't occupied can be used.
pub proof fn a_full_pool_has_no_gaps(book: AddressBook, ip: Ip) {
  require book.room == 0
  require book.network.first_alias <= u32(ip) <= book.network.last_alias

  claim book.player_at(ip) is not none or book.occupied.has(ip)
}
