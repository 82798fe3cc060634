// Readings of my clock that reach Ann's bridge late, or more than once. She's .10 in home 1, and
// I'm .5 in home 2.

import lanbridge { HomeId, Outcome, Settings }
import random { Rng }
import ../game
import ./helpers { Homes, Packet, alias, broadcast, frame, ip, machine, pair_settings, start }

// What my bridge did with an announcement. Its reply hasn't arrived yet.
data Arrival { outcome: Outcome, reply: Packet }

fn post(edit homes: Homes, title: Str, lifetime_seconds: u8 = 60) -> Arrival {
  announcement = game.announce(ip(10), title, lifetime_seconds)
  [sent] = homes.carry(1, broadcast(machine(10), announcement)) else panic("one packet")
  [reply] = sent.packets else panic("one reply")
  Arrival { outcome: sent.outcome, reply }
}

fn deliver(edit homes: Homes, reading: Packet) { expect homes.exchange(reading).outcome == :noted }

fn announce(edit homes: Homes, title: Str, lifetime_seconds: u8 = 60) -> Outcome {
  arrival = post(edit homes, title, lifetime_seconds)
  deliver(edit homes, arrival.reply)
  arrival.outcome
}

fn search(edit homes: Homes) -> List<List<u8>> {
  homes.hear(2, broadcast(machine(5), game.search())).frames
}

fn answer(title: Str) -> List<u8> {
  frame(alias(200), machine(5), game.announce(ip(200), title, 60))
}

fn in_step() -> Homes {
  var homes = Homes.pair()
  expect announce(edit homes, "first") == :answered(1)
  homes
}

fn restart(edit homes: Homes, home: HomeId, run_id: u16) {
  homes.save_and_restart(Settings { ..pair_settings(home), run_id })
}

test "a reading from before our homes added each other again doesn't lose a withdrawal" {
  var homes = in_step()
  homes.now = start() + 1s
  late = post(edit homes, "Io").reply
  is_on_time = each(false, true)
  if is_on_time { deliver(edit homes, late) }

  homes.now = start() + 2s
  for home in [u8(1), 2] { homes.bridges[home].remove_peer(3 - home) }
  homes.now = start() + 3s
  for home in each([u8(1), 2], [u8(2), 1]) { _ = homes.join(home, 3 - home) }
  homes.now = start() + 4s
  expect announce(edit homes, "Io") == :delivered

  homes.now = start() + 4500ms
  for _ in 0..if is_on_time { 3 } else { 1 } { deliver(edit homes, late) }
  homes.now = start() + 6s
  expect announce(edit homes, "Io", 0) == :delivered
  homes.now = start() + 7s
  expect search(edit homes).is_empty()
}

test "a reading from before my restart doesn't lose an announcement" {
  var homes = in_step()
  homes.now = start() + 1s
  late = post(edit homes, "Io").reply
  deliver(edit homes, late)

  homes.now = start() + 2s
  restart(edit homes, 2, each(77, 999, 1001, 40_000))
  homes.now = start() + 3s
  expect announce(edit homes, "Io") == :dropped(:unknown_clock)
  homes.now = start() + 4s
  expect announce(edit homes, "Io") == :delivered

  homes.now = start() + 4500ms
  deliver(edit homes, late)
  homes.now = start() + 6s
  expect announce(edit homes, "Titan") == :delivered
  homes.now = start() + 7s
  expect search(edit homes) == [answer("Titan")]
}

test "an earlier reading costs nothing when my bridge comes back to the same run id" {
  var homes = in_step(), replies = List<Packet>()
  for run_id in [u16(77), 1000] {
    homes.now += 3s
    restart(edit homes, 2, run_id)
    replies.push(post(edit homes, "Io").reply)
    deliver(edit homes, replies[replies.size - 1])
    homes.now += 10s
    expect announce(edit homes, "Io") == :delivered
  }

  for reply in replies.reversed() { deliver(edit homes, reply) }
  expect announce(edit homes, "Titan") == :delivered
}

test "readings stay in order when their epochs wrap, even within a millisecond" {
  var homes = in_step(), readings = List<Packet>()
  restart(edit homes, 2, 65_533)
  _ = announce(edit homes, "Io")
  for _ in 0..5 {
    homes.bridges[2].remove_peer(1)
    readings.push(homes.add_peer(2, 1)[0])
  }

  for at in each([0, 1, 2, 3, 4], [4, 3, 2, 1, 0], [1, 4, 0, 2, 3]) {
    deliver(edit homes, readings[at])
  }

  expect announce(edit homes, "Titan") == :delivered
}

test "after Ann's restart, old readings that come with the answer to her request cost nothing" {
  var homes = in_step()
  homes.now += 1s
  late = post(edit homes, "Io").reply
  restart(edit homes, 2, 77)
  restart(edit homes, 1, each(1000, 88))
  fresh = post(edit homes, "Io").reply
  for reading in each([late, late, fresh], [fresh, late, late], [late, fresh, late]) {
    homes.now += 100ms
    deliver(edit homes, reading)
  }

  expect announce(edit homes, "Io") == :delivered
}

test "a request that an unheard run answered is overtaken by an announcement that gets through" {
  var homes = Homes.pair()
  late = post(edit homes, "Io").reply
  homes.restart(Settings { ..pair_settings(2), peers: [], run_id: 77 })
  _ = homes.join(2, 1)
  expect announce(edit homes, "Io") == :delivered
  deliver(edit homes, late)
  expect announce(edit homes, "Titan") == :delivered
}

// It looks just like the reading that a new run sends when it adds her.
test "the reading with which an unheard run added Ann costs one announcement, and only once" {
  var homes = in_step()
  homes.restart(Settings { ..pair_settings(2), peers: [], run_id: 77 })
  late = homes.add_peer(2, 1)[0]
  restart(edit homes, 2, 88)
  _ = announce(edit homes, "Io")
  for expected in [Outcome.dropped(:unknown_clock), :delivered] {
    homes.now += 1s
    deliver(edit homes, late)
    expect announce(edit homes, "Io") == expected
    expect announce(edit homes, "Titan") == :delivered
  }
}

// An evening in which the tunnel keeps every reading that I send, and may deliver it at any time.
type Evening {
  rng: Rng,
  homes: Homes,
  run_ids: List<u16>,
  kept: List<Packet> = [],
  titles: Int = 0,
}

fn Evening.restart(edit self, home: HomeId, peers: List<HomeId>) {
  run_id = @run_ids.pop() else panic("there's one for each start")
  @homes.save_and_restart(Settings { ..pair_settings(home), peers, run_id })
}

fn Evening.wait(edit self) { @homes.now += [0s, 1ms, 300ms, 5s][@rng.below(4)] }

// Delivers a packet and its reply, and keeps whichever is a reading of mine.
fn Evening.pass(edit self, packet: Packet) {
  sent = @homes.receive(packet)
  if packet.from == 2 and packet.bytes[1] == 1 { @kept.push(packet) }
  for reply in sent.packets { @pass(reply) }
}

fn Evening.join(edit self, home: HomeId) {
  for packet in @homes.add_peer(home, 3 - home) { @pass(packet) }
}

// Returns whether I can find the new match. My reply is held up unless `is_answered`.
fn Evening.announce(edit self, is_answered: Bool = true) -> Bool {
  @titles += 1
  @homes.now += 1s
  arrival = post(edit @homes, "{@titles}")
  if is_answered { @pass(arrival.reply) } else { @kept.push(arrival.reply) }
  arrival.outcome == :delivered and search(edit @homes) == [answer("{@titles}")]
}

fn Evening.replay(edit self) {
  for _ in 0..@rng.below(5) {
    @wait()
    if @rng.choice(@kept) is some(reading) { _ = @homes.receive(reading) }
  }
}

// Makes my earlier readings useless, and has the clocks compared afresh.
fn Evening.start_over(edit self) {
  // Ann's bridge may never hear from a run, until it's over.
  if @rng.below(3) == 0 {
    @restart(2, [1])
    _ = @announce(is_answered: false)
    @restart(2, [1])
    _ = @announce()
    return
  }

  has_ann_left = @rng.below(2) == 0
  if has_ann_left { @homes.bridges[1].remove_peer(2) }
  @wait()
  match @rng.below(3) {
    0 => @homes.bridges[2].remove_peer(1)
    1 => @restart(2, [])
    else => @restart(2, [1])
  }

  have_i_left = @homes.bridges[2].peers().is_empty()
  joiners = [u8(1), 2].filter(home => if home == 1 { has_ann_left } else { have_i_left })
  for home in if @rng.below(2) == 0 { joiners } else { joiners.reversed() } {
    @replay()
    @join(home)
  }

  if joiners.is_empty() { _ = @announce() }
}

// A run uses the epochs from its id up, so these are far enough apart that no two share one.
fn spaced_run_ids(edit rng: Rng) -> List<u16> {
  var ids = List.filled_by(600, n => u16(2000 + 100 * n))
  rng.shuffle(edit ids)
  ids
}

test "once clocks have been compared afresh, no earlier reading costs an announcement" (seed: u64) {
  var rng = random.new(seed)
  run_ids = spaced_run_ids(edit rng)
  var evening = Evening { rng, homes: Homes.pair(), run_ids }

  // The first answer that Ann's bridge asks for may be held up too.
  _ = evening.announce(is_answered: evening.rng.below(2) == 0)
  evening.restart(2, [1])
  _ = evening.announce()
  for _ in 0..20 {
    for _ in 0..1 + evening.rng.below(3) {
      evening.replay()
      expect evening.announce(is_answered: evening.rng.below(2) == 0)
    }

    evening.start_over()
  }
}

// Here Ann's bridge restarts too, and run ids and epochs are used again.
test "a reading that can't be known to be old costs one announcement at most" (seed: u64) {
  var rng = random.new(seed)
  run_ids = List.filled_by(100, _ => u16(999 + rng.below(4)))
  var evening = Evening { rng, homes: Homes.pair(), run_ids }
  for _ in 0..20 {
    if evening.rng.below(3) == 0 { evening.restart(1, [2]) } else { evening.start_over() }
    evening.replay()
    _ = evening.announce()
    expect evening.announce()
  }
}
