// How a running bridge's pool of aliases grows.

part of lanbridge

// Why the pool couldn't be extended.
pub type BadLastAlias =
  | not_an_address
  | not_a_host_address(Ip)
  | not_above_the_pool(Ip)
  | covers_a_player(Ip)  // This is the lowest such player's address.

pub BadLastAlias is Shown {
  fn text(self) -> Text {
    match self {
      :not_an_address => "the last alias has to be an IPv4 address, as 192.168.1.250 is"
      :not_a_host_address(ip) => "{ip} isn't a host address of this home's network"
      :not_above_the_pool(ip) => "{ip} isn't above the present last alias"
      :covers_a_player(ip) => "the pool would cover {ip}, where somebody has been playing"
    }
  }
}

// Makes the pool reach up to `last_alias`. Put that in the settings for the next start too.
pub fn Bridge.extend_pool(edit self, last_alias: Str) fails BadLastAlias {
  spec before = (old @book).network

  claim match Ip.parse(last_alias) {
    none => fails :not_an_address
    some(ip) => {
      if u32(ip) <= before.base or u32(ip) >= before.broadcast {
        fails reason and reason == :not_a_host_address(ip)
      } else if u32(ip) <= before.last_alias {
        fails reason and reason == :not_above_the_pool(ip)
      } else if any host, _ in old @heard_players { would_cover(before, ip, host) } {
        fails reason
          and reason is :covers_a_player(named)
          and is_lowest_covered(old self, ip, named)
      } else {
        succeeds and @book.is_widened(old @book, u32(ip))
      }
    }
  }

  claim if fails { identical(self, old self) }
  claim identical(self, Bridge { ..old self, book: @book })

  // No alias moves, nobody gets one yet, and no home's charge changes.
  claim every player: Player {
    player.home == @book.home or @address_of(player) == (old self).address_of(player)
  }

  claim every home: HomeId { @charge_of(home) == (old self).charge_of(home) }

  network = @book.network
  ip = Ip.parse(last_alias) else fail BadLastAlias.not_an_address
  if not network.base < u32(ip) < network.broadcast { fail BadLastAlias.not_a_host_address(ip) }
  if u32(ip) <= network.last_alias { fail BadLastAlias.not_above_the_pool(ip) }
  if @lowest_player_above_the_pool() is some(lowest) and lowest <= u32(ip) {
    fail BadLastAlias.covers_a_player(Ip(lowest))
  }

  @book.extend_pool(u32(ip))
}

fn Bridge.lowest_player_above_the_pool(self) -> u32? {
  network = @book.network
  last_host = network.last_alias - network.base
  network.base + try @heard_players.keys().filter(host => host > last_host).min()
}
