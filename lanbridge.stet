// Joins distant homes into one apparent local network for Comet Rally (game.stet).
//
// Each home runs one Bridge. It does no input or output of its own: give it each frame from the
// home's network and each packet from a tunnel, and it calls back with what to send.
//
// Take each `now` from a clock that runs while the machine sleeps, as README.md shows. With
// `Clock.monotonic()`, a match that expired during a sleep would still be shown after it.
//
// This file has a bridge's state, and what holds of every call. The calls are in its parts:
//
//   restarts.stet     `Bridge.new`, from the `Settings` in settings.stet, and what to save
//   from_lan.stet     `from_lan`, for a frame from the home's network
//   from_tunnel.stet  `from_tunnel`, for a packet from another home
//   peers.stet        `add_peer`, `remove_peer` and `peers`
//   pool.stet         `extend_pool`
//
// rules/ defines the words in which all of their claims are stated. None of it is ever run.

pub module

part settings, restarts, peers, pool
part from_lan, from_tunnel, newcomers, discovery, clock_packets, machines, sending
part rules/messages, rules/aliases, rules/saves, rules/matches, rules/timing

must not panic

import ./core/addresses { AddressBook, Network }
import ./core/clocks { Estimate, Millis, OwnClock, PeerClocks, Question, Reading, Report }
import ./core/throttle { Throttle }
import ./core/tunnel
import ./frames { ArpRequest, Datagram, Ip, Mac, Station }
import ./game { Message }

pub type HostNumber = addresses.HostNumber
pub type HomeId = addresses.HomeId
pub type Player = addresses.Player

// Where to send some bytes: as a frame on this home's network, or as a packet to another bridge.
pub type Route = lan | home(HomeId)

pub const max_packet_size = tunnel.max_header_size + frames.max_payload_size

// What a bridge did with a frame or a packet.
pub type Outcome =
  | tunneled        // It was sent on to one or more other homes.
  | delivered       // It was put on this home's network.
  | answered(Size)  // The bridge answered it, with this many frames or packets.
  | noted           // It told the bridge of a peer's clock, or of a match that has expired.
  | throttled       // It was a broadcast that came too soon after others like it.
  | ignored         // It isn't the game's, it stays inside this home, or a bridge made it.
  | dropped(Problem)

pub type Problem =
  | damaged                 // A size or a checksum is wrong.
  | unknown_address(Ip)     // It's neither a local machine's address nor an alias that's in use.
  | sender_in_pool(Ip)      // A real machine has an address that's set aside for aliases.
  | unknown_player(Player)  // This home's network has no place for such a machine.
  | pool_full(Player)       // There's no alias left for a new player.
  | over_share(Player)      // An alias for a new player would take the sending home past its share.
  | not_a_peer(HomeId)      // There's no tunnel to that home.
  | unknown_clock           // An announcement couldn't be dated. That's usual once after a start.
  | outdated                // A newer announcement from that host has overtaken it.
  | misrouted               // It doesn't travel that way, or is about another home's match.

pub type Bridge {
  peers: List<HomeId>,
  is_peer: [Bool; 256],
  book: AddressBook,
  share: Size?,

  // The local players who've been heard playing since the start, and the machine that last spoke
  // for each. Nobody may be forgotten, since `extend_pool` could then cover their address.
  heard_players: Map<HostNumber, Mac> = Map(),

  throttle: Throttle,
  clock: OwnClock,
  peer_clocks: PeerClocks = PeerClocks(),
  listings: Map<Ip, Listing> = Map(),  // The key is the host's alias, so the pool limits the size.

  // Every outgoing frame and packet is built here.
  buffer: frames.Buffer = [0; frames.max_size],
}
  claim every home: HomeId { @is_peer[home] == @peers.has(home) }
  claim not @peers.has(@book.home)
  claim every host, _ in @heard_players { @book.network.address_of(host) is not none }

  // Only a peer's matches are listed, so no search finds those of a home that has left.
  claim every host, _ in @listings {
    @book.remote_player_at(host) is some(player) and @is_peer[player.home]
  }

  // No search finds a match that one home has announced for another.
  claim every alias, listing in @listings {
    @book.remote_player_at(alias) is some(sender)
      and is_hosted_in(@book, sender.home, listing.message)
  }

  claim every pub method except [add_peer, remove_peer] { @peers == old @peers }
  claim every pub method except [extend_pool] { @book.extends(old @book) }
  claim every pub method {
    @clock.started == old @clock.started and @share == old @share
  }

  // What these methods' own claims say of these fields is all that happens to them.
  claim every pub method except [from_tunnel, remove_peer] {
    identical(@listings, old @listings) and @peer_clocks.has_same_estimates(old @peer_clocks)
  }

  claim every pub method except [from_lan, from_tunnel] {
    @peer_clocks.has_same_histories(old @peer_clocks)
  }

  claim every pub method except [from_lan] {
    identical(@heard_players, old @heard_players) and identical(@book.occupied, old @book.occupied)
  }

  // A stamp that's been retired, as a home's are when it's added, never comes back into use.
  claim every pub method {
    every home: HomeId {
      every stamp: Reading {
        if (old @clock).has_retired(home, stamp) { @clock.has_retired(home, stamp) }
      }
    }
  }

  // No call refunds a home, or takes it past its share.
  claim every pub method {
    every home: HomeId {
      before = (old self).charge_of(home)
      before <= @charge_of(home)
        and if @share is some(share) { @charge_of(home) <= max(before, share) } else { true }
    }
  }

  claim every pub method except [from_tunnel] { @book.remote_players == (old @book).remote_players }

  // No call takes the address of a player who has been heard playing, or forgets that they were.
  claim every pub method {
    every host, _ in old @heard_players {
      player = Player { home: @book.home, host }
      @heard_players.has(host) and @address_of(player) == (old self).address_of(player)
    }
  }

  // No call changes anybody else's address, unless they're local and the pool is extended over it.
  claim every pub method {
    every anyone: Player {
      if (old self).address_of(anyone) is some(ip) {
        is_covered = anyone.home == @book.home and @book.network.is_in_pool(ip)
        @address_of(anyone) == if is_covered { none } else { ip }
      }
    }
  }

// The address that a player has in this home, which is an alias if they're remote.
pub fn Bridge.address_of(self, player: Player) -> Ip? { @book.address_of(player) }

// How many aliases a home's packets have taken, whether or not it's still a peer.
pub fn Bridge.charge_of(self, home: HomeId) -> Size {
  claim result == @book.charged_to.count(payer => payer == home)

  @book.charges[home]
}
