// The words for claims on a bridge's clock, and on the packets that compare it with its peers'.

part of lanbridge

// Whether a clock has moved on to `now`, and no further unless it was there already.
spec fn keeps_time(clock: OwnClock, before: OwnClock, now: MonotonicTime) -> Bool {
  clock.has_reached(now)
    and clock.time >= before.time
    and (clock.time == before.time or clock.has_not_passed(now))
}

spec fn asks_the_time(packet: [u8]) -> Bool { tunnel.parse(packet) is :clock_wanted(_) }

spec fn tells_the_time(packet: [u8], reading: Reading) -> Bool {
  tunnel.parse(packet) is :clock(report) and report.reading == reading
}

// Whether a bridge knows a peer's clock by the reading in a packet, which has just arrived.
spec fn has_noted(bridge: Bridge, peer: HomeId, packet: [u8]) -> Bool {
  tunnel.parse(packet) is :clock(Report { reading, .. })
    and bridge.peer_clocks.estimate_for(peer) == Estimate { reading, arrived: bridge.clock.time }
}

// Whether a packet is an announcement that's stamped from what a bridge knows of a peer's clock.
spec fn is_stamped(bridge: Bridge, peer: HomeId, packet: [u8]) -> Bool {
  tunnel.parse(packet) is :announcement(announcement)
    and bridge.peer_clocks.estimate_for(peer) is some(estimate)
    and announcement.stamp == estimate.stamp(bridge.clock.time)
}
