// What a bridge needs to have saved, and how it starts, with or without a save.
//
// A save is four values. A start gives out the aliases again, to `remote_players` in order, and
// skips the addresses in `passed_over`. It charges each to the home in `charged_to`. `layout` isn't
// used to restore anything: it's what the settings and the restored aliases are checked against.

part of lanbridge

// What to save

// Everyone who has an alias, in the order of their aliases. The list only ever grows.
pub fn Bridge.remote_players(self) -> [Player] { @book.remote_players }

// The addresses that were skipped when aliases were given out, since real machines had them. This
// only changes when `remote_players` grows, so save them together.
pub fn Bridge.passed_over(self) -> List<Ip> { @book.passed_over() }

// The home that's charged for each of `remote_players`. Save this with them too.
pub fn Bridge.charged_to(self) -> [HomeId] { @book.charged_to }

// What the next start is checked against. Save this with them too, even if there's no player yet.
pub fn Bridge.layout(self) -> Layout {
  Layout {
    home: @book.home,
    network: Ip(@book.network.base),
    first_alias: Ip(@book.network.first_alias),
    aliases: @book.aliases(),
  }
}

// What a restart mustn't change. Other homes know a player by their home's id, and by how far their
// address is from `network`, which is the network's first address.
pub data Layout { home: HomeId, network: Ip, first_alias: Ip, aliases: List<(Player, Ip)> }

// Starting

// Starts a bridge. If the settings have no `layout`, as in a first start or an old save, it can't
// refuse a start that would swap players.
pub fn Bridge.new(settings: Settings, now: MonotonicTime) -> Bridge fails BadSettings {
  claim if succeeds {
    result.peers == settings.peers
      and result.book.home == settings.home
      and result.share == settings.share
  }

  claim if succeeds { result.book.network == settings.parsed_network() }
  claim if succeeds { result.remote_players() == settings.remote_players }
  claim if succeeds {
    every ip: Ip { result.book.occupied.has(ip) == settings.passed_over.has(ip) }
  }

  claim every at, player in settings.remote_players {
    if succeeds {
      result.charged_to().get(at) == (settings.charged_to.get(at) else player.home)
    }
  }

  claim if succeeds and settings.layout is some(saved) { result.layout() == saved }
  claim if succeeds {
    result.listings.is_empty() and identical(result.peer_clocks, PeerClocks())
  }

  claim if succeeds {
    result.clock.started == now and every peer: HomeId {
      result.clock.reading_for(peer) == Reading { epoch: settings.run_id, time: 0 }
    }
  }

  // This comes first, since a change can make other settings look wrong too.
  if settings.layout is some(saved) { settings.check_unchanged(saved) }
  is_peer = settings.peer_table()
  book = settings.address_book()
  if settings.layout is some(saved) and book.aliases() != saved.aliases {
    fail BadSettings.changed_aliases
  }

  Bridge {
    peers: settings.peers,
    is_peer,
    book,
    share: settings.share,
    throttle: Throttle(settings.repeat_interval, settings.broadcasts_per_second),
    clock: OwnClock(settings.run_id, now),
  }
}

fn Settings.check_unchanged(self, saved: Layout) {
  if @home != saved.home { fail BadSettings.changed_home(saved.home) }
  if Ip(@network_ends().0) != saved.network { fail BadSettings.changed_network(saved.network) }
  first_alias = Ip.parse(@first_alias) else fail BadSettings.alias_pool
  if first_alias != saved.first_alias { fail BadSettings.changed_first_alias(saved.first_alias) }
}

// Gives the saved players their aliases again.
fn Settings.address_book(self) -> AddressBook {
  claim if succeeds { result.network == @parsed_network() }
  claim if succeeds {
    result.home == @home and result.remote_players == @remote_players
  }

  claim if succeeds {
    every ip: Ip { result.occupied.has(ip) == @passed_over.has(ip) }
  }

  claim if succeeds { result.charged_to == @payers() }

  payers = @payers()
  var book = AddressBook(@home, @parsed_network())
  for ip in @passed_over { book.occupy(ip) }
  for at, player in @remote_players {
    // To skip a bad entry would move everyone after it to another alias.
    is_new = player.home != @home and book.address_of(player) is none
    if not is_new or book.admit(player, payers[at]) is none {
      fail BadSettings.remote_player(player)
    }
  }

  book
}

// The home that's charged for each saved player, which is their own if no charges were saved.
fn Settings.payers(self) -> List<HomeId> {
  if @charged_to.is_empty() { return @remote_players.map(player => player.home) }
  if @charged_to.size != @remote_players.size or @charged_to.has(@home) { fail BadSettings.charges }
  @charged_to
}
