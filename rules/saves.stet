// What the claims on `Bridge.new` add up to, when it's given an earlier bridge's save.

part of lanbridge

// Say that a start with a saved layout has been accepted, whatever its other settings were.
pub proof fn a_start_from_a_save_swaps_nobody(
  before: Bridge,
  settings: Settings,
  now: MonotonicTime,
  after: Bridge,
) {
  require settings.layout == before.layout()
  require identical(Bridge(settings, now), after) catch _ { false }

  claim every guest in before.remote_players() {
    after.address_of(guest) == before.address_of(guest)
  }

  // Other homes keep their aliases by `Player`, so each of mine has to stand for the same machine.
  claim after.book.home == before.book.home
  claim every host: HostNumber {
    mine = Player { home: before.book.home, host }
    if before.address_of(mine) is some(was) and after.address_of(mine) is some(ip) { ip == was }
  }
}

// Say that a bridge has restarted with the same home and first alias, from its saved players and
// passed-over addresses. This doesn't need the rest of a save, so it covers an old one too. The
// pool may have been extended, before they were saved or since.
pub proof fn a_restart_keeps_every_alias(
  before: Bridge,
  settings: Settings,
  now: MonotonicTime,
  after: Bridge,
) {
  require settings.remote_players == before.remote_players()
  require settings.passed_over == before.passed_over()
  require identical(Bridge(settings, now), after) catch _ { false }
  require after.book.home == before.book.home
  require after.book.network.first_alias == before.book.network.first_alias

  claim every player: Player {
    if player.home != before.book.home or after.book.network == before.book.network {
      after.address_of(player) == before.address_of(player)
    }
  }

  claim every ip: Ip {
    after.book.occupied.has(ip) == before.book.has_passed_over(ip)
  }

  addresses.a_restored_book_has_the_same_aliases(before.book, after.book)
}

// The share may be different after it.
pub proof fn a_restart_keeps_every_charge(
  before: Bridge,
  settings: Settings,
  now: MonotonicTime,
  after: Bridge,
) {
  require settings.remote_players == before.remote_players()
  require settings.charged_to == before.charged_to()
  require identical(Bridge(settings, now), after) catch _ { false }

  claim after.charged_to() == before.charged_to()
  claim every home: HomeId { after.charge_of(home) == before.charge_of(home) }
}
