// Readings of my clock that reach Ann's bridge late, or more than once. She's .10 in home 1, and
// I'm .5 in home 2.

import lanbridge { HomeId, Outcome, Settings }
import random { Rng }
import ./helpers {
  Homes, Packet, announcement, answer, answered, broadcast, machine, pair_settings, start,
}

// What my bridge did with an announcement. Its reply hasn't arrived yet.
data Arrival { outcome: Outcome, reply: Packet }

fn announce_holding_reply(edit homes: Homes, title: Str, lifetime_seconds: u8 = 60) -> Arrival {
  heard = broadcast(machine(10), announcement(title, lifetime_seconds))
  [sent] = homes.carry(1, heard) else panic("one packet")
  [reply] = sent.packets else panic("one reply")
  Arrival { outcome: sent.outcome, reply }
}

fn deliver_reading(edit homes: Homes, reading: Packet) {
  expect homes.exchange(reading).outcome == :noted
}

fn announce_with_reply(edit homes: Homes, title: Str, lifetime_seconds: u8 = 60) -> Outcome {
  arrival = announce_holding_reply(edit homes, title, lifetime_seconds)
  deliver_reading(edit homes, arrival.reply)
  arrival.outcome
}

test "a reading from before our homes added each other again doesn't lose a withdrawal" {
  var homes = Homes.pair().in_step()
  homes.now = start() + 1s
  late = announce_holding_reply(edit homes, "Io").reply
  is_on_time = each(false, true)
  if is_on_time { deliver_reading(edit homes, late) }

  homes.now = start() + 2s
  for home in [u8(1), 2] { homes.bridges[home].remove_peer(3 - home) }
  homes.now = start() + 3s
  for home in each([u8(1), 2], [u8(2), 1]) { _ = homes.join(home, 3 - home) }
  homes.now = start() + 4s
  expect announce_with_reply(edit homes, "Io") == :delivered

  homes.now = start() + 4500ms
  for _ in 0..if is_on_time { 3 } else { 1 } { deliver_reading(edit homes, late) }
  homes.now = start() + 6s
  expect announce_with_reply(edit homes, "Io", 0) == :delivered
  homes.now = start() + 7s
  expect homes.search() == answered([])
}

test "a reading from before my restart doesn't lose an announcement" {
  var homes = Homes.pair().in_step()
  homes.now = start() + 1s
  late = announce_holding_reply(edit homes, "Io").reply
  deliver_reading(edit homes, late)

  homes.now = start() + 2s
  homes.start_new_run(2, each(77, 999, 1001, 40_000))
  homes.now = start() + 3s
  expect announce_with_reply(edit homes, "Io") == :dropped(:unknown_clock)
  homes.now = start() + 4s
  expect announce_with_reply(edit homes, "Io") == :delivered

  homes.now = start() + 4500ms
  deliver_reading(edit homes, late)
  homes.now = start() + 6s
  expect announce_with_reply(edit homes, "Titan") == :delivered
  homes.now = start() + 7s
  expect homes.search() == answered([answer(200, "Titan", 60)])
}

test "an earlier reading costs nothing when my bridge comes back to the same run id" {
  var homes = Homes.pair().in_step(), replies = List<Packet>()
  for run_id in [u16(77), 1000] {
    homes.now += 3s
    homes.start_new_run(2, run_id)
    replies.push(announce_holding_reply(edit homes, "Io").reply)
    deliver_reading(edit homes, replies[replies.size - 1])
    homes.now += 10s
    expect announce_with_reply(edit homes, "Io") == :delivered
  }

  for reply in replies.reversed() { deliver_reading(edit homes, reply) }
  expect announce_with_reply(edit homes, "Titan") == :delivered
}

test "readings stay in order when their epochs wrap, even within a millisecond" {
  var homes = Homes.pair().in_step(), readings = List<Packet>()
  homes.start_new_run(2, 65_533)
  _ = announce_with_reply(edit homes, "Io")
  for _ in 0..5 {
    homes.bridges[2].remove_peer(1)
    readings.push(homes.add_peer(2, 1)[0])
  }

  for at in each([0, 1, 2, 3, 4], [4, 3, 2, 1, 0], [1, 4, 0, 2, 3]) {
    deliver_reading(edit homes, readings[at])
  }

  expect announce_with_reply(edit homes, "Titan") == :delivered
}

test "after Ann's restart, old readings that come with the answer to her request cost nothing" {
  var homes = Homes.pair().in_step()
  homes.now += 1s
  late = announce_holding_reply(edit homes, "Io").reply
  homes.start_new_run(2, 77)
  homes.start_new_run(1, each(1000, 88))
  fresh = announce_holding_reply(edit homes, "Io").reply
  for reading in each([late, late, fresh], [fresh, late, late], [late, fresh, late]) {
    homes.now += 100ms
    deliver_reading(edit homes, reading)
  }

  expect announce_with_reply(edit homes, "Io") == :delivered
}

test "a request that an unheard run answered is overtaken by an announcement that gets through" {
  var homes = Homes.pair()
  late = announce_holding_reply(edit homes, "Io").reply
  homes.restart(Settings { ..pair_settings(2), peers: [], run_id: 77 })
  _ = homes.join(2, 1)
  expect announce_with_reply(edit homes, "Io") == :delivered
  deliver_reading(edit homes, late)
  expect announce_with_reply(edit homes, "Titan") == :delivered
}

// It looks just like the reading that a new run sends when it adds her.
test "the reading with which an unheard run added Ann costs one announcement, and only once" {
  var homes = Homes.pair().in_step()
  homes.restart(Settings { ..pair_settings(2), peers: [], run_id: 77 })
  late = homes.add_peer(2, 1)[0]
  homes.start_new_run(2, 88)
  _ = announce_with_reply(edit homes, "Io")
  for expected in [Outcome.dropped(:unknown_clock), :delivered] {
    homes.now += 1s
    deliver_reading(edit homes, late)
    expect announce_with_reply(edit homes, "Io") == expected
    expect announce_with_reply(edit homes, "Titan") == :delivered
  }
}

// An evening in which the tunnel keeps every reading that I send, and may deliver it at any time.
type Evening {
  rng: Rng,
  homes: Homes,
  run_ids: List<u16>,
  kept: List<Packet> = [],
  titles: Int = 0,
}

fn Evening.start_new_run(edit self, home: HomeId, peers: List<HomeId>) {
  run_id = @run_ids.pop() else panic("there's one for each start")
  @homes.save_and_restart(Settings { ..pair_settings(home), peers, run_id })
}

fn Evening.wait(edit self) { @homes.now += [0s, 1ms, 300ms, 5s][@rng.below(4)] }

// Delivers a packet and its reply, and keeps whichever is a reading of mine.
fn Evening.pass(edit self, packet: Packet) {
  sent = @homes.receive(packet)
  if packet.from == 2 and packet.bytes[1] == 1 { @kept.push(packet) }
  for reply in sent.packets { @pass(reply) }
}

fn Evening.join(edit self, home: HomeId) {
  for packet in @homes.add_peer(home, 3 - home) { @pass(packet) }
}

// Returns whether I can find the new match. My reply is held up unless `is_answered`.
fn Evening.announce(edit self, is_answered: Bool = true) -> Bool {
  @titles += 1
  @homes.now += 1s
  arrival = announce_holding_reply(edit @homes, "{@titles}")
  if is_answered { @pass(arrival.reply) } else { @kept.push(arrival.reply) }
  arrival.outcome == :delivered and @homes.search() == answered([answer(200, "{@titles}", 60)])
}

fn Evening.replay(edit self) {
  for _ in 0..@rng.below(5) {
    @wait()
    if @rng.choice(@kept) is some(reading) { _ = @homes.receive(reading) }
  }
}

// Makes my earlier readings useless, and has the clocks compared afresh.
fn Evening.start_over(edit self) {
  // Ann's bridge may never hear from a run, until it's over.
  if @rng.below(3) == 0 {
    @start_new_run(2, [1])
    _ = @announce(is_answered: false)
    @start_new_run(2, [1])
    _ = @announce()
    return
  }

  has_ann_left = @rng.below(2) == 0
  if has_ann_left { @homes.bridges[1].remove_peer(2) }
  @wait()
  match @rng.below(3) {
    0 => @homes.bridges[2].remove_peer(1)
    1 => @start_new_run(2, [])
    else => @start_new_run(2, [1])
  }

  have_i_left = @homes.bridges[2].peers().is_empty()
  joiners = [u8(1), 2].filter(home => if home == 1 { has_ann_left } else { have_i_left })
  for home in if @rng.below(2) == 0 { joiners } else { joiners.reversed() } {
    @replay()
    @join(home)
  }

  if joiners.is_empty() { _ = @announce() }
}

// A run uses the epochs from its id up, so these are far enough apart that no two share one.
fn spaced_run_ids(edit rng: Rng) -> List<u16> {
  var ids = List.filled_by(600, n => u16(2000 + 100 * n))
  rng.shuffle(edit ids)
  ids
}

test "once clocks have been compared afresh, no earlier reading costs an announcement" (seed: u64) {
  var rng = random.new(seed)
  run_ids = spaced_run_ids(edit rng)
  var evening = Evening { rng, homes: Homes.pair(), run_ids }

  // The first answer that Ann's bridge asks for may be held up too.
  _ = evening.announce(is_answered: evening.rng.below(2) == 0)
  evening.start_new_run(2, [1])
  _ = evening.announce()
  for _ in 0..20 {
    for _ in 0..1 + evening.rng.below(3) {
      evening.replay()
      expect evening.announce(is_answered: evening.rng.below(2) == 0)
    }

    evening.start_over()
  }
}

// Here Ann's bridge restarts too, and run ids and epochs are used again.
test "a reading that can't be known to be old costs one announcement at most" (seed: u64) {
  var rng = random.new(seed)
  run_ids = List.filled_by(100, _ => u16(999 + rng.below(4)))
  var evening = Evening { rng, homes: Homes.pair(), run_ids }
  for _ in 0..20 {
    if evening.rng.below(3) == 0 { evening.start_new_run(1, [2]) } else { evening.start_over() }
    evening.replay()
    _ = evening.announce()
    expect evening.announce()
  }
}
