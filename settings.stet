// How a bridge is set up for its home.

part of lanbridge

import addr

pub data Settings {
  // Each home has its own id, and all the homes have to agree on them.
  home: HomeId,

  // The homes that this one has a tunnel to. A bridge never passes one peer's packets to another.
  peers: List<HomeId>,

  // The home's own addresses, such as "192.168.1.0/24".
  network: Text,

  // The pool of aliases for remote players. Keep it out of the range that the router hands out.
  first_alias: Text,
  last_alias: Text,

  // The most aliases that any one home's packets can take, or none for no limit.
  share: Size? = none,

  // A fresh random number for each start. It lets the bridge refuse announcements that were dated
  // by its clock before a restart.
  run_id: u16,

  // A save is what the four methods of `Bridge` with these names returned before a restart. They
  // belong together, and restarts.stet says what each is for, and what happens if one is missing.
  remote_players: List<Player> = [],
  passed_over: List<Ip> = [],
  charged_to: List<HomeId> = [],
  layout: Layout? = none,

  // A broadcast that repeats its sender's last one of that kind crosses only this often.
  repeat_interval: Duration = 2s,

  // How many broadcasts of one kind a machine may send across in a burst, and then each second.
  // A withdrawal that ends a match crosses even if there's no allowance left.
  broadcasts_per_second: u16 = 10,
}

pub type BadSettings =
  | network
  | alias_pool
  | peer(HomeId)
  | remote_player(Player)
  | charges
  | changed_home(HomeId)  // This and the next two hold the saved value.
  | changed_network(Ip)
  | changed_first_alias(Ip)
  | changed_aliases

pub BadSettings is Shown {
  fn text(self) -> Text {
    match self {
      :network => "the network has to be IPv4, as 192.168.1.0/24 is, and no larger than a /8"
      :alias_pool => "the aliases have to be a range of host addresses inside the network"
      :peer(home) => "peer {home} is this home, or is listed twice"
      :remote_player(player) => "{player} is local, is listed twice or doesn't fit in the pool"
      :charges => "each saved player has to be charged to one home, and not to this one"
      :changed_home(saved) => "the home id has to be {saved}, as it was in the save"
      :changed_network(saved) => "the network has to start at {saved}, as it did in the save"
      :changed_first_alias(saved) => "the first alias has to be {saved}, as it was in the save"
      :changed_aliases => "the saved players and passed-over addresses don't give the saved aliases"
    }
  }
}

fn Settings.network_ends(self) -> (u32, u32) {
  net = addr.parse_net(@network) else fail BadSettings.network
  (:v4(base), :v4(broadcast)) = (net.first, net.last()) else fail BadSettings.network
  (base, broadcast)
}

fn Settings.parsed_network(self) -> Network {
  (base, broadcast) = @network_ends()
  if Int(broadcast) - base >= 1 << 24 { fail BadSettings.network }

  first_alias = u32(Ip.parse(@first_alias) else fail BadSettings.alias_pool)
  last_alias = u32(Ip.parse(@last_alias) else fail BadSettings.alias_pool)
  if not base < first_alias <= last_alias < broadcast { fail BadSettings.alias_pool }
  Network { base, first_alias, last_alias, broadcast }
}

// Says for each home id whether it's a peer's.
fn Settings.peer_table(self) -> [Bool; 256] {
  claim if succeeds {
    not @peers.has(@home) and every home: HomeId { result[home] == @peers.has(home) }
  }

  var is_peer = [false; 256]
  for peer in @peers {
    if peer == @home or is_peer[peer] { fail BadSettings.peer(peer) }
    is_peer[peer] = true
  }

  is_peer
}
