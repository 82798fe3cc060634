// How homes compare clocks, so that an announcement can be dated by its receiver's, and they
// needn't agree on the time. Every decision about that is made here, and clock_packets.stet does
// the sending.
//
// If a lifetime started when a packet arrived, a late or repeated packet would bring a dead match
// back. So each bridge sends its peers readings of its clock. A peer adds the time that has passed
// since one arrived, and stamps its announcements with the sum. The reading took time to get there,
// so a stamp can be early but never late, and so can the expiry that's counted from it.
//
// A bridge asks for a reading when it adds a peer, and when it has an announcement but can't stamp
// it. It sends one when it adds a peer, and in reply to each request and each announcement.
//
// A *run* is a bridge's life from one start, and has a random id. An *epoch* is a stretch of a run
// whose stamps are good. A new one begins for a peer when it's added, or when its stamps get ahead.

must not panic

import ./addresses { HomeId }

// Milliseconds since a bridge started. The 48 bits last for 8,900 years.
pub type Millis = Int where 0 <= it <= last_millisecond

pub const last_millisecond = (1 << 48) - 1

// Times can only be compared if they have the same epoch, which changes when a bridge restarts or a
// peer is added.
pub data Reading { epoch: u16, time: Millis }

// What a reading answers: nothing if a peer was just added, or else a request, which was dated by
// the asker's own clock, or an announcement, which had a stamp.
pub type Question = nothing | request(Reading) | stamp(Reading)

pub data Report { reading: Reading, run_id: u16, answers: Question }

// This bridge's clock

// Each peer has an epoch of its own, so that one with a wrong clock can't spoil the others' stamps.
pub type OwnClock {
  pub readonly run_id: u16,  // Each peer's epochs count up from this.
  pub readonly started: MonotonicTime,
  pub readonly time: Millis = 0,
  pub readonly epochs: [u16; 256],

  // When each peer's epoch began. A peer can make its epochs come round again, so their numbers
  // alone wouldn't keep an old stamp out.
  pub readonly earliest: [Int; 256] = [0; 256],
}
  claim every peer: HomeId { @earliest[peer] <= @time + 1 }

  // What's been retired is refused for good.
  claim every pub method {
    every peer: HomeId {
      every stamp: Reading {
        if (old self).has_retired(peer, stamp) { @has_retired(peer, stamp) }
      }
    }
  }

pub fn OwnClock.new(run_id: u16, started: MonotonicTime) -> OwnClock {
  OwnClock { run_id, started, epochs: [run_id; 256] }
}

pub fn OwnClock.reading_for(self, peer: HomeId) -> Reading {
  Reading { epoch: @epochs[peer], time: @time }
}

pub fn OwnClock.report_for(self, peer: HomeId, answers: Question) -> Report {
  Report { reading: @reading_for(peer), run_id: @run_id, answers }
}

// Whether the clock shows at least the whole milliseconds up to a time, or has run out.
pub spec fn OwnClock.has_reached(self, time: MonotonicTime) -> Bool {
  1000 * (@time + 1) > (time - @started).micros() or @time == last_millisecond
}

pub spec fn OwnClock.has_not_passed(self, time: MonotonicTime) -> Bool {
  1000 * @time <= (time - @started).micros()
}

// Callers that take turns at a bridge may bring their times out of order. The clock doesn't follow
// them back, since that would revive what had expired.
pub fn OwnClock.advance(edit self, now: MonotonicTime) {
  claim @started == old @started and @time >= old @time
  claim @has_reached(now) and (@time == old @time or @has_not_passed(now))

  @time = (now - @started).ms().clamp(@time, last_millisecond)
}

// Whether a peer's stamp is a time by this clock, and not by some other.
pub fn OwnClock.accepts(self, peer: HomeId, stamp: Reading) -> Bool {
  claim result == (stamp.epoch == @epochs[peer] and @earliest[peer] <= stamp.time <= @time)
  claim if @has_retired(peer, stamp) { not result }

  stamp.epoch == @epochs[peer] and @earliest[peer] <= stamp.time <= @time
}

// If a peer's stamp is ahead, its clock is too fast, or this bridge has restarted with the same
// epoch. Only a new epoch will make the peer go back.
pub fn OwnClock.start_epoch_if_ahead(edit self, peer: HomeId, stamp: Reading) {
  claim @time == old @time
  claim @accepts(peer, stamp) == (old self).accepts(peer, stamp)

  if stamp.epoch == @epochs[peer] and stamp.time > @time { @start_epoch(peer) }
}

// Retires the stamps that a peer has made so far.
pub fn OwnClock.start_epoch(edit self, peer: HomeId) {
  claim every stamp: Reading {
    if stamp.time < @time or stamp == (old self).reading_for(peer) { @has_retired(peer, stamp) }
  }

  @epochs[peer] +%= 1

  // Only their epochs tell this millisecond's old stamps from its new ones. So if the numbers are
  // starting again, they all have to go.
  has_come_round = @epochs[peer] == @run_id
  @earliest[peer] = max(@earliest[peer], if has_come_round { @time + 1 } else { @time })
}

pub spec fn OwnClock.has_retired(self, peer: HomeId, stamp: Reading) -> Bool {
  is_from_an_earlier_epoch = stamp.epoch -% @run_id < @epochs[peer] -% @run_id
  stamp.time < @earliest[peer]
    or (stamp.time == @earliest[peer] <= @time and is_from_an_earlier_epoch)
}

// Whether two clocks would accept the same stamps from a peer, at the same time.
pub spec fn OwnClock.has_same_epoch(self, other: OwnClock, peer: HomeId) -> Bool {
  @epochs[peer] == other.epochs[peer] and @earliest[peer] == other.earliest[peer]
}

// The peers' clocks

// All that a bridge knows of the clock of each home that has sent it a reading.
pub type PeerClocks { by_home: Map<HomeId, PeerClock> = Map() }

// Removing a peer drops the estimate. The history outlasts that, as a late reading can.
type PeerClock { estimate: Estimate?, history: History }

pub fn PeerClocks.new() -> PeerClocks { PeerClocks {} }

pub spec fn PeerClocks.estimate_for(self, peer: HomeId) -> Estimate? {
  (try @by_home.get(peer)).estimate
}

pub spec fn PeerClocks.has_same_estimates(self, other: PeerClocks) -> Bool {
  every peer: HomeId { @estimate_for(peer) == other.estimate_for(peer) }
}

pub spec fn PeerClocks.has_same_histories(self, other: PeerClocks) -> Bool {
  every peer: HomeId {
    identical(@by_home.get(peer)?.history, other.by_home.get(peer)?.history)
  }
}

// Makes the stamp for an announcement that's about to be sent, and starts to await the reply.
// Returns none if the peer's clock isn't known.
pub fn PeerClocks.issue_stamp(edit self, peer: HomeId, now: Millis) -> Reading? {
  claim result == @estimate_for(peer).map(estimate => estimate.stamp(now))
  claim @has_same_estimates(old self)

  edit clock = @by_home.get(peer) else return none
  stamp = (try clock.estimate).stamp(now)
  clock.history.note_stamp(stamp.time)
  stamp
}

// What a report showed. If it's `out_of_step`, the peer may have refused the announcements so far,
// so they're worth sending again.
pub type Finding = late | in_step | out_of_step

// Takes in a report that has just arrived. `own` is what this bridge's clock reads for the peer.
pub fn PeerClocks.note(edit self, peer: HomeId, report: Report, own: Reading) -> Finding {
  claim every home: HomeId {
    @estimate_for(home) == (old self).estimate_for(home)
      or (home == peer
        and @estimate_for(home) == Estimate { reading: report.reading, arrived: own.time })
  }

  edit clock = @by_home.get_or_insert_by(peer, () => {
    PeerClock { estimate: none, history: History(report) }
  })

  known = clock.estimate
  if not clock.history.believes(report, own, is_waiting: known is none) { return :late }
  clock.history.follow(report, own)

  heard = Estimate { reading: report.reading, arrived: own.time }
  clock.estimate = better_estimate(known, heard)
  if was_out_of_step(known, heard) { :out_of_step } else { :in_step }
}

pub fn PeerClocks.forget_estimate(edit self, peer: HomeId) {
  claim @has_same_histories(old self)
  claim every home: HomeId {
    @estimate_for(home) == if home == peer { none } else { (old self).estimate_for(home) }
  }

  if edit @by_home.get(peer) is some(clock) { clock.estimate = none }
}

// Estimating a peer's time

// A reading of a peer's clock, and when it arrived by this bridge's own.
pub data Estimate { reading: Reading, arrived: Millis }

// The least that the peer's clock can be showing. It allows for that clock to be 0.1% slower, and
// for the millisecond that rounding may have added here.
pub fn Estimate.stamp(self, now: Millis) -> Reading {
  passed = max(now - @arrived - 1, 0) * 999 / 1000
  Reading { ..@reading, time: min(@reading.time + passed, last_millisecond) }
}

// Keeps whichever reading was delayed less. So within an epoch, stamps never go back, and a
// receiver can tell which of two announcements is the newer.
fn better_estimate(known: Estimate?, heard: Estimate) -> Estimate {
  kept = known else return heard
  expected = kept.stamp(heard.arrived)
  is_late = expected.epoch == heard.reading.epoch and expected.time >= heard.reading.time
  if is_late { kept } else { heard }
}

// Stamps may be this many milliseconds early before announcements are sent again. It's well under
// the shortest lifetime, and drift alone takes four minutes to reach it.
const tolerated_lag = 250

// Whether a reading shows that the peer will have refused the stamps so far, or found them old.
// That's so after a restart, and after a long silence, since a stamp loses a millisecond a second.
fn was_out_of_step(known: Estimate?, heard: Estimate) -> Bool {
  expected = (known else return true).stamp(heard.arrived)
  expected.epoch != heard.reading.epoch or heard.reading.time - expected.time > tolerated_lag
}

type Micros = Int where 0 <= it <= 1000 * last_millisecond

// Say that a reading arrived here at `arrived`, and that at `now` the peer's clock, which is at
// most 0.1% slower, shows `peer_now`. Then the stamp isn't ahead of that.
pub proof fn a_stamp_is_never_late(
  reading: Reading,
  arrived: Micros,
  now: Micros,
  peer_now: Micros,
) {
  require arrived <= now
  require 1000 * (peer_now - 1000 * reading.time) >= 999 * (now - arrived)

  claim 1000 * Estimate { reading, arrived: arrived / 1000 }.stamp(now / 1000).time <= peer_now
}

// Telling a peer's present clock from its earlier ones, whose readings may still be in the tunnel
//
// A run's epochs can be put in order, but runs can't, since their ids are random. So a bridge
// remembers the runs that it has moved on from, and each reply quotes the packet that it answers,
// which shows how new it is.

// What a bridge has believed of one peer's clocks since it started.
type History {
  run_id: u16,
  first: Reading,  // The first that was heard of the present epoch.
  earlier_runs: Set<u16> = Set(),

  // A question is open until it, or a later one, has been answered.
  requests_open_since: Int = 0,
  open_stamps: Span? = none,
}

data Span { from: Millis, to: Millis }

fn History.new(report: Report) -> History {
  History { run_id: report.run_id, first: report.reading }
}

// Remembers that an announcement has been sent, with this time in the present epoch.
fn History.note_stamp(edit self, time: Millis) {
  open = @open_stamps else Span { from: time, to: time }
  @open_stamps = Span { from: min(open.from, time), to: max(open.to, time) }
}

// Says whether a report is of the peer's present clock, as far as can be known. `own` is what this
// bridge's clock reads for the peer, and `is_waiting` says that it has nothing to make stamps from.
fn History.believes(self, report: Report, own: Reading, is_waiting: Bool) -> Bool {
  @continues_the_run(report)
    or @is_awaited(report.answers, own, is_waiting)
    or @begins_a_run(report, own)
}

// This keeps out a reading from an epoch that the present run has left, such as one from before the
// peer added this home again.
fn History.continues_the_run(self, report: Report) -> Bool {
  report.run_id == @run_id and is_as_new(report.reading, @first)
}

// An answer to what's being asked now is believed from any run. Otherwise one wrong guess, or a run
// id that's used again, would leave the bridge on a dead clock for good. A second copy isn't
// awaited, since the first has answered the question.
fn History.is_awaited(self, answers: Question, own: Reading, is_waiting: Bool) -> Bool {
  match answers {
    :nothing => false
    :request(asked) => is_waiting and is_own(asked, own)
    :stamp(stamp) => @is_open(stamp)
  }
}

// Whether the peer seems to have restarted.
fn History.begins_a_run(self, report: Report, own: Reading) -> Bool {
  // This keeps out a reading from before a restart that's already known.
  if report.run_id == @run_id or @earlier_runs.has(report.run_id) { return false }

  // A run that has never been heard may be over too, and only the question can show that.
  match report.answers {
    // There's no telling a late one from a new one, which is the limit that README.md gives.
    :nothing => true

    // This keeps out the answer to a request that another answer has overtaken.
    :request(asked) => is_own(asked, own) and asked.time >= @requests_open_since

    // This keeps out the reply to an announcement that was stamped by a clock since given up.
    :stamp(stamp) => stamp.epoch == @first.epoch
  }
}

// Moves on to a report that's believed.
fn History.follow(edit self, report: Report, own: Reading) {
  @close_questions(report.answers, own)
  if report.run_id != @run_id {
    @earlier_runs.add(@run_id)
    @run_id = report.run_id
    @enter_epoch(report.reading)
  } else if report.reading.epoch != @first.epoch {
    @enter_epoch(report.reading)
  }
}

// Closes a question and those before it, so that late answers to them can be told from new ones.
fn History.close_questions(edit self, answered: Question, own: Reading) {
  match answered {
    :request(asked) if is_own(asked, own) => {
      @requests_open_since = max(@requests_open_since, asked.time + 1)
    }
    :stamp(stamp) if @is_open(stamp) and @open_stamps is some(open) => {
      // An announcement has had its reply, so an answer to any request so far would be old news.
      @requests_open_since = own.time + 1
      @open_stamps = if stamp.time < open.to { Span { ..open, from: stamp.time + 1 } } else { none }
    }
    :request(_) | :stamp(_) | :nothing => {}
  }
}

// Replies to the last epoch's stamps may still come, and mustn't pass for answers to this one's.
fn History.enter_epoch(edit self, first: Reading) {
  @first = first
  @open_stamps = none
}

fn History.is_open(self, stamp: Reading) -> Bool {
  stamp.epoch == @first.epoch and @open_stamps is some(open) and open.from <= stamp.time <= open.to
}

// Whether a request is from the epoch that this bridge's own clock is in. That keeps out the answer
// to one from before this bridge restarted, or added the peer again.
fn is_own(asked: Reading, own: Reading) -> Bool {
  asked.epoch == own.epoch and asked.time <= own.time
}

// Whether a reading is of the same epoch as another from its run, or a later one. Several epochs
// can begin in one millisecond, and their numbers wrap.
fn is_as_new(reading: Reading, known: Reading) -> Bool {
  steps = reading.epoch -% known.epoch
  steps == 0 or (steps < 1 << 15 and reading.time >= known.time)
}
