// Dates an announcement by its receiver's clock, so that homes needn't agree on the time.
//
// If a lifetime started when a packet arrived, a late or repeated packet would bring a dead match
// back. So each bridge sends its peers readings of its clock. A peer adds the time that has passed
// since one arrived, and stamps its announcements with the sum. The reading took time to get there,
// so a stamp can be early but never late, and so can the expiry that's counted from it.

must not panic

import ./addresses { HomeId }

// Milliseconds since a bridge started. The 48 bits last for 8,900 years.
pub type Millis = Int where 0 <= it <= last_millisecond

pub const last_millisecond = (1 << 48) - 1

// Times can only be compared if they have the same epoch, which changes when a bridge restarts or a
// peer is added.
pub data Reading { epoch: u16, time: Millis }

// Each peer has an epoch of its own, so that one with a wrong clock can't spoil the others' stamps.
pub type OwnClock {
  pub readonly run_id: u16,  // Each peer's epochs count up from this.
  pub readonly started: MonotonicTime,
  pub readonly time: Millis = 0,
  pub readonly epochs: [u16; 256],

  // When each peer's epoch began. A peer can make its epochs come round again, so their numbers
  // alone wouldn't keep an old stamp out.
  pub readonly earliest: [Int; 256] = [0; 256],
}
  claim every peer: HomeId { @earliest[peer] <= @time + 1 }

  // What's been retired is refused for good.
  claim every pub method {
    every peer: HomeId {
      every stamp: Reading {
        if (old self).has_retired(peer, stamp) { @has_retired(peer, stamp) }
      }
    }
  }

pub fn OwnClock.new(run_id: u16, started: MonotonicTime) -> OwnClock {
  OwnClock { run_id, started, epochs: [run_id; 256] }
}

pub fn OwnClock.reading_for(self, peer: HomeId) -> Reading {
  Reading { epoch: @epochs[peer], time: @time }
}

// Whether the clock shows at least the whole milliseconds up to a time, or has run out.
pub spec fn OwnClock.has_reached(self, time: MonotonicTime) -> Bool {
  1000 * (@time + 1) > (time - @started).micros() or @time == last_millisecond
}

pub spec fn OwnClock.has_not_passed(self, time: MonotonicTime) -> Bool {
  1000 * @time <= (time - @started).micros()
}

// Callers that take turns at a bridge may bring their times out of order. The clock doesn't follow
// them back, since that would revive what had expired.
pub fn OwnClock.advance(edit self, now: MonotonicTime) {
  claim @started == old @started and @time >= old @time
  claim @has_reached(now) and (@time == old @time or @has_not_passed(now))

  @time = (now - @started).ms().clamp(@time, last_millisecond)
}

// Whether a peer's stamp is a time by this clock, and not by some other.
pub fn OwnClock.accepts(self, peer: HomeId, stamp: Reading) -> Bool {
  claim result == (stamp.epoch == @epochs[peer] and @earliest[peer] <= stamp.time <= @time)
  claim if @has_retired(peer, stamp) { not result }

  stamp.epoch == @epochs[peer] and @earliest[peer] <= stamp.time <= @time
}

// If a peer's stamp is ahead, its clock is too fast, or this bridge has restarted with the same
// epoch. Only a new epoch will make the peer go back.
pub fn OwnClock.start_epoch_if_ahead(edit self, peer: HomeId, stamp: Reading) {
  claim @time == old @time
  claim @accepts(peer, stamp) == (old self).accepts(peer, stamp)

  if stamp.epoch == @epochs[peer] and stamp.time > @time { @start_epoch(peer) }
}

// Retires the stamps that a peer has made so far.
pub fn OwnClock.start_epoch(edit self, peer: HomeId) {
  claim every stamp: Reading {
    if stamp.time < @time or stamp == (old self).reading_for(peer) { @has_retired(peer, stamp) }
  }

  @epochs[peer] +%= 1

  // Only their epochs tell this millisecond's old stamps from its new ones. So if the numbers are
  // starting again, they all have to go.
  has_come_round = @epochs[peer] == @run_id
  @earliest[peer] = max(@earliest[peer], if has_come_round { @time + 1 } else { @time })
}

pub spec fn OwnClock.has_retired(self, peer: HomeId, stamp: Reading) -> Bool {
  is_from_an_earlier_epoch = stamp.epoch -% @run_id < @epochs[peer] -% @run_id
  stamp.time < @earliest[peer]
    or (stamp.time == @earliest[peer] <= @time and is_from_an_earlier_epoch)
}

// Whether two clocks would accept the same stamps from a peer, at the same time.
pub spec fn OwnClock.has_same_epoch(self, other: OwnClock, peer: HomeId) -> Bool {
  @epochs[peer] == other.epochs[peer] and @earliest[peer] == other.earliest[peer]
}

// What a bridge knows of a peer's clock: a reading, and when it arrived by the bridge's own.
pub data PeerClock { reading: Reading, arrived: Millis }

// The least that the peer's clock can be showing. It allows for that clock to be 0.1% slower, and
// for the millisecond that rounding may have added here.
pub fn PeerClock.stamp(self, now: Millis) -> Reading {
  passed = max(now - @arrived - 1, 0) * 999 / 1000
  Reading { ..@reading, time: min(@reading.time + passed, last_millisecond) }
}

// Keeps whichever reading was delayed less. So within an epoch, stamps never go back, and a
// receiver can tell which of two announcements is the newer.
pub fn better_clock(known: PeerClock?, heard: PeerClock) -> PeerClock {
  kept = known else return heard
  expected = kept.stamp(heard.arrived)
  is_late = expected.epoch == heard.reading.epoch and expected.time >= heard.reading.time
  if is_late { kept } else { heard }
}

// Stamps may be this many milliseconds early before announcements are sent again. It's well under
// the shortest lifetime, and drift alone takes four minutes to reach it.
const tolerated_lag = 250

// Whether a reading shows that the peer will have refused the stamps so far, or found them old.
// That's so after a restart, and after a long silence, since a stamp loses a millisecond a second.
pub fn was_out_of_step(known: PeerClock?, heard: PeerClock) -> Bool {
  expected = (known else return true).stamp(heard.arrived)
  expected.epoch != heard.reading.epoch or heard.reading.time - expected.time > tolerated_lag
}

type Micros = Int where 0 <= it <= 1000 * last_millisecond

// Say that a reading arrived here at `arrived`, and that at `now` the peer's clock, which is at
// most 0.1% slower, shows `peer_now`. Then the stamp isn't ahead of that.
pub proof fn a_stamp_is_never_late(
  reading: Reading,
  arrived: Micros,
  now: Micros,
  peer_now: Micros,
) {
  require arrived <= now
  require 1000 * (peer_now - 1000 * reading.time) >= 999 * (now - arrived)

  claim 1000 * PeerClock { reading, arrived: arrived / 1000 }.stamp(now / 1000).time <= peer_now
}
