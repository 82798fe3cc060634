// Tells a peer's present clock from its earlier ones, whose readings may still be in the tunnel.
//
// A *run* is a bridge's life from one start. A run's epochs can be put in order, but runs can't,
// since their ids are random. So a bridge remembers the runs that it has moved on from, and each
// reply quotes the packet that it answers, which shows how new it is.

must not panic

import ./clocks { Millis, Reading }

// What a reading answers: nothing if a peer was just added, or else a request, which was dated by
// the asker's own clock, or an announcement, which had a stamp.
pub type Question = nothing | request(Reading) | stamp(Reading)

pub data Report { reading: Reading, run_id: u16, answers: Question }

// What a bridge has believed of one peer's clocks since it started.
pub type History {
  run_id: u16,
  first: Reading,  // The first that was heard of the present epoch.
  earlier_runs: Set<u16> = Set(),

  // A question is open until it, or a later one, has been answered.
  requests_open_since: Int = 0,
  open_stamps: Span? = none,
}

data Span { from: Millis, to: Millis }

pub fn History.new(report: Report) -> History {
  History { run_id: report.run_id, first: report.reading }
}

// Remembers that an announcement has been sent, with this time in the present epoch.
pub fn History.note_stamp(edit self, time: Millis) {
  open = @open_stamps else Span { from: time, to: time }
  @open_stamps = Span { from: min(open.from, time), to: max(open.to, time) }
}

// Says whether a report is of the peer's present clock, as far as can be known. `own` is what this
// bridge's clock reads for the peer, and `is_waiting` says that it has nothing to make stamps from.
pub fn History.believes(self, report: Report, own: Reading, is_waiting: Bool) -> Bool {
  @continues_the_run(report)
    or @is_awaited(report.answers, own, is_waiting)
    or @begins_a_run(report, own)
}

// This keeps out a reading from an epoch that the present run has left, such as one from before the
// peer added this home again.
fn History.continues_the_run(self, report: Report) -> Bool {
  report.run_id == @run_id and is_as_new(report.reading, @first)
}

// An answer to what's being asked now is believed from any run. Otherwise one wrong guess, or a run
// id that's used again, would leave the bridge on a dead clock for good. A second copy isn't
// awaited, since the first has answered the question.
fn History.is_awaited(self, answers: Question, own: Reading, is_waiting: Bool) -> Bool {
  match answers {
    :nothing => false
    :request(asked) => is_waiting and is_own(asked, own)
    :stamp(stamp) => @is_open(stamp)
  }
}

// Whether the peer seems to have restarted.
fn History.begins_a_run(self, report: Report, own: Reading) -> Bool {
  // This keeps out a reading from before a restart that's already known.
  if report.run_id == @run_id or @earlier_runs.has(report.run_id) { return false }

  // A run that has never been heard may be over too, and only the question can show that.
  match report.answers {
    // There's no telling a late one from a new one, which is the limit that README.md gives.
    :nothing => true

    // This keeps out the answer to a request that another answer has overtaken.
    :request(asked) => is_own(asked, own) and asked.time >= @requests_open_since

    // This keeps out the reply to an announcement that was stamped by a clock since given up.
    :stamp(stamp) => stamp.epoch == @first.epoch
  }
}

// Moves on to a report that's believed.
pub fn History.follow(edit self, report: Report, own: Reading) {
  @close_questions(report.answers, own)
  if report.run_id != @run_id {
    @earlier_runs.add(@run_id)
    @run_id = report.run_id
    @enter_epoch(report.reading)
  } else if report.reading.epoch != @first.epoch {
    @enter_epoch(report.reading)
  }
}

// Closes a question and those before it, so that late answers to them can be told from new ones.
fn History.close_questions(edit self, answered: Question, own: Reading) {
  match answered {
    :request(asked) if is_own(asked, own) => {
      @requests_open_since = max(@requests_open_since, asked.time + 1)
    }
    :stamp(stamp) if @is_open(stamp) and @open_stamps is some(open) => {
      // An announcement has had its reply, so an answer to any request so far would be old news.
      @requests_open_since = own.time + 1
      @open_stamps = if stamp.time < open.to { Span { ..open, from: stamp.time + 1 } } else { none }
    }
    :request(_) | :stamp(_) | :nothing => {}
  }
}

// Replies to the last epoch's stamps may still come, and mustn't pass for answers to this one's.
fn History.enter_epoch(edit self, first: Reading) {
  @first = first
  @open_stamps = none
}

fn History.is_open(self, stamp: Reading) -> Bool {
  stamp.epoch == @first.epoch and @open_stamps is some(open) and open.from <= stamp.time <= open.to
}

// Whether a request is from the epoch that this bridge's own clock is in. That keeps out the answer
// to one from before this bridge restarted, or added the peer again.
fn is_own(asked: Reading, own: Reading) -> Bool {
  asked.epoch == own.epoch and asked.time <= own.time
}

// Whether a reading is of the same epoch as another from its run, or a later one. Several epochs
// can begin in one millisecond, and their numbers wrap.
fn is_as_new(reading: Reading, known: Reading) -> Bool {
  steps = reading.epoch -% known.epoch
  steps == 0 or (steps < 1 << 15 and reading.time >= known.time)
}
