// How aliases share a network with real machines.
//
// A bridge watches every frame for a machine whose address could become an alias, so that it's
// passed over. It answers ARP for the aliases that are in use, so that machines can reach them.

part of lanbridge

// The address that a real machine sent this frame from, if the pool has it or could be extended to
// it. A repeater may put its own hardware address on a bridge's ARP reply, but the one inside still
// shows who made it.
inline fn sender_within_reach(network: Network, frame: [u8]) -> Ip? {
  sender = try frames.sender_between(frame, network.first_alias, network.broadcast - 1)
  if sender.mac >> 24 == bridge_mac_prefix { none } else { sender.ip }
}

fn Bridge.hear_from_pool(edit self, sender: Ip, frame: [u8], send: fn(Route, [u8])) -> Outcome {
  if frames.parse(frame) is :arp_request(request)
      and @answer_arp(request, send) is :answered(count) {
    return :answered(count)
  }

  :dropped(:sender_in_pool(sender))
}

fn Bridge.answer_arp(edit self, request: ArpRequest, send: fn(Route, [u8])) -> Outcome {
  if @book.remote_player_at(request.wanted) is none { return :ignored }
  size = frames.write_arp_reply(edit @buffer, alias_station(request.wanted), request.asker)
  send_frame(@buffer[..size], send)
  :answered(1)
}
