// Tells a peer's present clock from its earlier ones, whose readings may still be in the tunnel.
//
// A *run* is a bridge's life from one start. A run's epochs can be put in order, but runs can't,
// since their ids are random. So a bridge remembers the runs that it has moved on from, and each
// reply quotes the packet that it answers, which shows how new it is.

must not panic

import ./clocks { Millis, Reading }

// What a reading answers: nothing if a peer was just added, or else a request, which was dated by
// the asker's own clock, or an announcement, which had a stamp.
pub type Question = nothing | request(Reading) | stamp(Reading)

pub data Report { reading: Reading, run_id: u16, answers: Question }

// What a bridge has believed of one peer's clocks since it started.
pub type History {
  run_id: u16,
  first: Reading,  // The first that was heard of the present epoch.
  earlier_runs: Set<u16> = Set(),

  // A question is open until it, or a later one, has been answered.
  requests_open_since: Int = 0,
  open_stamps: Span? = none,
}

data Span { from: Millis, to: Millis }

pub fn History.new(report: Report) -> History {
  History { run_id: report.run_id, first: report.reading }
}

// Remembers that an announcement has been sent, with this time in the present epoch.
pub fn History.note_stamp(edit self, time: Millis) {
  open = @open_stamps else Span { from: time, to: time }
  @open_stamps = Span { from: min(open.from, time), to: max(open.to, time) }
}

// Says whether a report is of the peer's present clock, as far as can be known. `own` is what this
// bridge's clock reads for the peer, and `is_waiting` says that it has nothing to make stamps from.
pub fn History.believes(self, report: Report, own: Reading, is_waiting: Bool) -> Bool {
  if report.run_id == @run_id and is_as_new(report.reading, @first) { return true }

  // An answer to what's being asked now is believed from any run. Otherwise one wrong guess, or a
  // run id that's used again, would leave the bridge on a dead clock for good.
  is_new_run = report.run_id != @run_id and not @earlier_runs.has(report.run_id)
  match report.answers {
    :nothing => is_new_run
    :request(asked) => {
      is_own(asked, own) and (is_waiting or (is_new_run and asked.time >= @requests_open_since))
    }
    :stamp(stamp) => @is_open(stamp) or (is_new_run and stamp.epoch == @first.epoch)
  }
}

// Moves on to a report that's believed.
pub fn History.follow(edit self, report: Report, own: Reading) {
  if report.answers is :request(asked) and is_own(asked, own) {
    @requests_open_since = max(@requests_open_since, asked.time + 1)
  }

  if report.answers is :stamp(stamp) and @is_open(stamp) and @open_stamps is some(open) {
    @requests_open_since = own.time + 1
    @open_stamps = if stamp.time < open.to { Span { ..open, from: stamp.time + 1 } } else { none }
  }

  if report.run_id == @run_id and report.reading.epoch == @first.epoch { return }
  if report.run_id != @run_id { @earlier_runs.add(@run_id) }
  @run_id = report.run_id
  @first = report.reading
  @open_stamps = none
}

fn History.is_open(self, stamp: Reading) -> Bool {
  stamp.epoch == @first.epoch and @open_stamps is some(open) and open.from <= stamp.time <= open.to
}

// Whether a request is from the epoch that this bridge's own clock is in, and so not from before it
// restarted or added the peer again.
fn is_own(asked: Reading, own: Reading) -> Bool {
  asked.epoch == own.epoch and asked.time <= own.time
}

// Whether a reading is of the same epoch as another from its run, or a later one. Several epochs
// can begin in one millisecond, and their numbers wrap.
fn is_as_new(reading: Reading, known: Reading) -> Bool {
  steps = reading.epoch -% known.epoch
  steps == 0 or (steps < 1 << 15 and reading.time >= known.time)
}
