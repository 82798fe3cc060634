// Keeps repetitive broadcasts out of the tunnels.
//
// Each machine's broadcasts of each kind are counted apart, so a flood of chat can't silence its
// sender's announcements, or anyone else's chat.

must not panic

import rate_limit { Bucket, BucketLimit }
import ../game { Kind, Message }
import ./addresses { HostNumber }

type Stream {
  last_message: List<u8>,
  last_passed: MonotonicTime,
  allowance: Bucket,
  has_open_match: Bool = false,  // An announcement has crossed, and no withdrawal since.
}

pub type Throttle {
  repeat_interval: Duration,
  limit: BucketLimit,
  streams: Map<(HostNumber, Kind), Stream> = Map(),
}

pub fn Throttle.new(repeat_interval: Duration, per_second: u16) -> Throttle {
  Throttle { repeat_interval, limit: BucketLimit { n: per_second, per: 1s, burst: per_second } }
}

// Says whether a broadcast may cross, and counts it if so. So ask only once nothing else can stop
// it. Only the stream's latest message counts as a repeat, since a return to an earlier one, as in
// "ready", "away", "ready", is news.
pub fn Throttle.lets_through(
  edit self,
  sender: HostNumber,
  message: Message,
  now: MonotonicTime,
) -> Bool {
  interval = @interval_for(message)
  edit stream = @streams.get_or_insert_by((sender, message.kind), () => {
    Stream { last_message: [], last_passed: now, allowance: Bucket.full(@limit, now) }
  })

  if now - stream.last_passed < interval and stream.last_message == message.bytes { return false }

  // A match would outlive a withdrawal that was dropped. These can't flood a tunnel, since each
  // follows an announcement that was within the allowance.
  is_withdrawal = message.kind is :announce and message.lifetime_seconds() == 0
  ends_a_match = is_withdrawal and stream.has_open_match
  if stream.allowance.try_take(@limit, now) is not :allowed and not ends_a_match { return false }

  stream.has_open_match = message.kind is :announce and not is_withdrawal
  stream.last_message.clear()
  stream.last_message.extend(message.bytes)
  stream.last_passed = now
  true
}

// Lets each machine's next broadcast of each kind through, even if it's a repeat, so long as it has
// the allowance.
pub fn Throttle.forget_repeats(edit self) {
  for _, edit stream in @streams { stream.last_message.clear() }
}

// Lets each host's next announcement through, even if it's a repeat.
pub fn Throttle.forget_announcements(edit self) {
  for (_, kind), edit stream in @streams {
    if kind is :announce { stream.last_message.clear() }
  }
}

// An announcement may cross three times in its lifetime, so that one lost packet doesn't end a
// match.
fn Throttle.interval_for(self, message: Message) -> Duration {
  if message.kind is not :announce { return @repeat_interval }
  min(@repeat_interval, Duration.from_seconds(message.lifetime_seconds()) / 3)
}
