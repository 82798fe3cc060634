// The packets by which a bridge compares clocks with its peers. core/clocks.stet explains them.

part of lanbridge

// Retires the stamps that a new peer has made so far, and has the clocks compared in both
// directions.
fn start_comparing_clocks(edit clock: OwnClock, home: HomeId, send: fn(Route, [u8])) {
  clock.start_epoch(home)
  send_clock(clock, home, :nothing, send)
  ask_for_clock(clock, home, send)
}

// Replies to an announcement with a reading, which keeps the peer's estimate close with no timer.
// Returns the time on the stamp, or fails if that isn't a time by this clock.
fn reply_to_stamp(
  edit clock: OwnClock,
  home: HomeId,
  stamp: Reading,
  send: fn(Route, [u8]),
) -> Millis {
  clock.start_epoch_if_ahead(home, stamp)
  send_clock(clock, home, :stamp(stamp), send)
  if not clock.accepts(home, stamp) { fail Problem.unknown_clock }
  stamp.time
}

fn Bridge.note_clock(edit self, home: HomeId, report: Report) -> Outcome {
  finding = @peer_clocks.note(home, report, own: @clock.reading_for(home))
  if finding is :out_of_step { @throttle.forget_announcements() }
  :noted
}

fn ask_for_clock(clock: OwnClock, home: HomeId, send: fn(Route, [u8])) {
  send_packet(home, tunnel.clock_request(clock.reading_for(home)), send)
}

fn send_clock(clock: OwnClock, home: HomeId, answers: Question, send: fn(Route, [u8])) {
  send_packet(home, tunnel.clock_packet(clock.report_for(home, answers)), send)
}
