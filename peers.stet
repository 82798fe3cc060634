// How homes join and leave a bridge that's running.

part of lanbridge

// Why a home couldn't be added or removed.
pub type BadPeer = this_home | already_a_peer(HomeId) | not_a_peer(HomeId)

pub BadPeer is Shown {
  fn text(self) -> Text {
    match self {
      :this_home => "a home can't be its own peer"
      :already_a_peer(home) => "home {home} is already a peer"
      :not_a_peer(home) => "home {home} isn't a peer"
    }
  }
}

// The peers in the order that they were added, starting with those in the settings.
pub fn Bridge.peers(self) -> [HomeId] { @peers }

// Lets a home join, and starts comparing clocks with it. It has to add this home too.
pub fn Bridge.add_peer(edit self, home: HomeId, now: MonotonicTime, send: fn(Route, [u8]))
    fails BadPeer {
  claim (fails :this_home) == (home == @book.home)
  claim (fails :already_a_peer(_)) == (old @peers).has(home)
  claim if fails { identical(self, old self) and send_packet never called } except [send]
  claim if succeeds {
    @peers == old @peers + [home] and keeps_time(@clock, old @clock, now)
  }

  // The stamps that it has made so far are retired, and other homes' are as good as they were.
  claim every stamp: Reading {
    is_from_this_instant = stamp.time == @clock.time and stamp.epoch == (old @clock).epochs[home]
    if succeeds and (stamp.time < @clock.time or is_from_this_instant) {
      @clock.has_retired(home, stamp)
    }
  }

  claim every other: HomeId { other == home or @clock.has_same_epoch(old @clock, other) }

  // The new peer gets a reading of the clock and a request for its own, and that's all that's sent.
  claim send_frame never called except [send]
  claim if succeeds {
    send_packet.calls.size == 2
      and (any send_packet(to, packet, _) returned _ {
        to == home and tells_the_time(packet, @clock.reading_for(home))
      })
      and (any send_packet(to, packet, _) returned _ { to == home and asks_the_time(packet) })
  } except [send]

  if home == @book.home { fail BadPeer.this_home }
  if @is_peer[home] { fail BadPeer.already_a_peer(home) }
  @peers.push(home)
  @is_peer[home] = true
  @throttle.forget_repeats()
  @clock.advance(now)
  start_comparing_clocks(edit @clock, home, send)
}

// Sends a home away, without telling it or making up withdrawals. Its players keep their aliases.
pub fn Bridge.remove_peer(edit self, home: HomeId) fails BadPeer {
  claim fails == not (old @peers).has(home)
  claim if fails { identical(self, old self) }
  claim @peers == (old @peers).filter(peer => peer != home)

  // That home's matches and its clock are forgotten, and nothing else changes.
  claim every host: Ip {
    has_left = @book.remote_player_at(host)?.home == home
    @listings.get(host) == if has_left { none } else { (old @listings).get(host) }
  }

  claim if succeeds { @peer_clocks.estimate_for(home) is none }
  claim every other: HomeId {
    other == home or @peer_clocks.estimate_for(other) == (old @peer_clocks).estimate_for(other)
  }

  claim identical(@book, old @book) and identical(@throttle, old @throttle)
  claim identical(@clock, old @clock)

  if not @is_peer[home] { fail BadPeer.not_a_peer(home) }
  @peers.retain(peer => peer != home)
  @is_peer[home] = false
  @listings.retain((host, _) => @book.remote_player_at(host)?.home != home)
  @peer_clocks.forget_estimate(home)
}
