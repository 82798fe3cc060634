// Three homes play over tunnels that lose, repeat, delay and reorder packets, on networks that echo
// every frame back to their bridge. In some runs they also remove and add each other. Each frame
// that a bridge makes is checked against the rules, by what the players really sent and when.

import lanbridge { HomeId, Player, Settings }
import random { Rng }
import ../frames { Ip, Station }
import ../game { Kind }
import ./helpers { Homes, Packet, Sent, broadcast, dropped, frame, ip, machine, staggered_settings }

// What a player said. Its message ends with its position in `World.said`.
data Said { from: Player, to: Player?, names: List<Player>, message: List<u8>, time: MonotonicTime }

type World {
  rng: Rng,
  homes: Homes,
  in_flight: List<Packet> = [],
  said: List<Said> = [],

  // For each home, the address at which each player has appeared there.
  seen: List<Map<Player, Ip>> = [Map(), Map(), Map()],

  // For each home, the peers that it has removed, and how much had been said when each was added.
  removed: List<Set<HomeId>> = [Set(), Set(), Set()],
  added_after: List<Map<HomeId, Size>> = [Map(), Map(), Map()],

  arrivals: Map<Kind, Int> = Map(),
  answers: Int = 0,
}

// This repeats the format's description on purpose, and takes nothing from game.stet's table.
fn address_offsets(message: [u8]) -> List<Int> {
  match message[4] {
    2 => [7]
    3 => [5, 9]
    4 => List.filled_by((message.size - 6) / 12, seat => 6 + 12 * seat)
    6 => [5]
    else => []
  }
}

fn World.check_address(edit self, home: HomeId, player: Player, address: Ip) {
  if player.home == home {
    expect address == ip(u8(player.host))
  } else {
    expect 0 <= Int(u32(address)) - u32(ip(200 + 10 * home)) < 10
  }

  for other, known in @seen[home] { expect (other == player) == (known == address) }
  @seen[home][player] = address
}

fn World.check_frame(edit self, home: HomeId, made: [u8], searcher: Station?) {
  :udp(datagram) = frames.parse(made) else panic("a bridge made a bad frame")
  message = game.parse(datagram.payload) else panic("a bridge made a bad message")
  position = message.bytes.last_items(8).to_int() else panic("nobody said that")
  said = @said[position]
  @arrivals.increment(message.kind)

  expect said.from.home != home and not @removed[home].has(said.from.home)
  @check_address(home, said.from, datagram.from.ip)
  if said.to is some(player) {
    expect player.home == home and datagram.to.ip == ip(u8(player.host))
  } else {
    expect datagram.to == (searcher else frames.everyone)
  }

  var expected = copy said.message
  for field, at in address_offsets(said.message) {
    @check_address(home, said.names[field], Ip(message.bytes.load_be32(at)))
    expected.store_be32(at, message.bytes.load_be32(at))
  }

  expect message.bytes[4..] == expected[4..]
  if message.kind is :announce {
    expect position >= (@added_after[home].get(said.from.home) else 0)
    lifetime = 1s * Int(said.message[6])
    if lifetime == 0s { expect searcher is none } else { expect @homes.now < said.time + lifetime }
  }

  expect @homes.hear(home, made) == Sent { outcome: :ignored }
}

fn World.follow(edit self, home: HomeId, sent: Sent, searcher: Station? = none) {
  if sent.outcome is :dropped(problem) { expect problem is :unknown_clock | :outdated }
  expect not sent.packets.any(packet => @removed[home].has(packet.to))
  @in_flight.extend(sent.packets)
  for made in sent.frames { @check_frame(home, made, searcher) }
}

fn World.anyone_known(edit self, home: HomeId) -> Player {
  @rng.choice(@seen[home].keys()) else panic("the speaker is known")
}

fn World.speak(edit self, home: HomeId) {
  from = Player { home, host: u32(10 + @rng.below(3)) }
  own = ip(u8(from.host))
  @check_address(home, from, own)
  friend = @anyone_known(home)
  friend_ip = @seen[home][friend]
  label = @said.size.zero_pad(8)
  message = match @rng.below(7) {
    0 => game.join(own, friend_ip, label)
    1 => game.roster(3, [(own, "host"), (friend_ip, label)])
    2 => game.presence(own, label)
    3 => game.message(:state, concat([u32(own).be_bytes(), label]))
    else => game.announce(own, label, u8(@rng.below(4)))
  }

  listener = @anyone_known(home)
  is_direct = message[4] != Kind.announce.code and listener.home != home
  to = if is_direct { Station { mac: 0, ip: @seen[home][listener] } } else { frames.everyone }
  @said.push(Said {
    from,
    to: if is_direct { listener } else { none },
    names: [from, friend],
    message,
    time: @homes.now,
  })

  sent = @homes.hear(home, frame(machine(u8(from.host)), to, message))
  if is_direct and @removed[home].has(listener.home) {
    expect sent == dropped(:not_a_peer(listener.home))
    return
  }

  if is_direct {
    expect sent.packets.map(packet => packet.to) == [listener.home]
  }

  @follow(home, sent)
}

fn World.check_search(edit self, home: HomeId) {
  sent = @homes.hear(home, broadcast(machine(5), game.search()))
  expect sent.packets.is_empty()
  @answers += sent.frames.size
  @follow(home, sent, machine(5))
}

// Most packets arrive soon, but any can linger.
fn World.move_packet(edit self) {
  if @in_flight.is_empty() { return }
  at = if @rng.below(3) == 0 { @rng.below(@in_flight.size) } else { @in_flight.size - 1 }
  packet = @in_flight.remove(at)
  match @rng.below(8) {
    0 => return
    1..=3 => @in_flight.insert(0, packet)
    else => {}
  }

  sent = @homes.receive(packet)
  if @removed[packet.to].has(packet.from) {
    expect sent == dropped(:not_a_peer(packet.from))
    return
  }

  // Nothing but a reading of the clock goes back into a tunnel.
  expect sent.packets.all(reply => reply.to == packet.from and reply.bytes.starts_with([0, 1]))
  if packet.bytes[0] != 0 { expect sent.frames.size == 1 }
  @follow(packet.to, sent)
}

// Removes one of a home's peers, or adds it again. Most that are removed come straight back.
fn World.change_peers(edit self, home: HomeId) {
  peer = u8((home + 1 + @rng.below(2)) % 3)
  if not @removed[home].has(peer) {
    @homes.bridges[home].remove_peer(peer)
    @removed[home].add(peer)
    if @rng.below(3) == 0 { return }
  }

  @in_flight.extend(@homes.add_peer(home, peer))
  _ = @removed[home].swap_remove(peer)
  @added_after[home][peer] = @said.size
}

fn World.start_new_run(edit self, home: HomeId, run_id: u16) {
  peers = copy @homes.bridges[home].peers()
  @homes.save_and_restart(Settings { ..staggered_settings(home), peers, run_id })
}

test "the rules hold on a rough network" {
  var world = World { rng: random.new(each(0..20)), homes: Homes.staggered() }
  do_peers_change = each(false, true)
  for step in 0..5000 {
    home = u8(world.rng.below(3))
    match world.rng.below(300) {
      0 => world.start_new_run(home, u16(2000 + step))
      1..=30 => world.homes.now += 1us * world.rng.below(300_000)
      31..=60 => world.check_search(home)
      61..=100 => world.speak(home)
      101..=103 if do_peers_change => world.change_peers(home)
      else => world.move_packet()
    }
  }

  // A bridge that sent nothing would break no rule.
  expect world.answers > 100 and world.seen.all(players => players.size == 9)
  expect world.arrivals.count((_, count) => count > 20) == 5
}
