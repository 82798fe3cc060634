// The one way out of a bridge, and the mark that it puts on its frames.

part of lanbridge

// Every frame that a bridge makes comes from a hardware address that starts with 02:43:52, which is
// in the range that no manufacturer uses. So any bridge can tell such a frame when it hears one.
const bridge_mac_prefix: u64 = 0x02_4352

fn alias_station(ip: Ip) -> Station {
  Station { mac: (bridge_mac_prefix << 24) + u64(u32(ip) & 0xff_ffff), ip }
}

fn is_from_a_bridge(frame: [u8]) -> Bool {
  claim result == (frame.size >= 10 and frame[6] == 0x02 and frame[7] == 0x43 and frame[8] == 0x52)

  frame.be32(6) is some(source) and source >> 8 == bridge_mac_prefix
}

// Sends the message that's at the buffer's `payload_at` on the home's network, from an alias.
fn send_payload(
  edit buffer: frames.Buffer,
  alias: Ip,
  to: Station,
  size: frames.PayloadSize,
  send: fn(Route, [u8]),
) {
  frame_size = frames.wrap_udp(edit buffer, alias_station(alias), to, game.udp_port, size)
  send_frame(buffer[..frame_size], send)
}

// `send` is only called through these two, so that claims can name its calls. A call that went
// round them would escape every claim, so test/send_calls.sh looks for one.
fn send_frame(frame: [u8], send: fn(Route, [u8])) { send(:lan, frame) }
fn send_packet(home: HomeId, packet: [u8], send: fn(Route, [u8])) { send(:home(home), packet) }
