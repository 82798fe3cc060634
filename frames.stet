// Reads and writes the Ethernet frames of a home network: UDP over IPv4, and ARP.
//
// A frame starts at its destination's hardware address, and has no frame check sequence, as on a
// TAP device.

pub module

part frames_layout

must not panic

import addr

// An IPv4 address, with its first part in the highest byte.
pub type Ip = distinct u32

// A hardware address, with its first part in the highest of the six bytes.
pub type Mac = u64 where it < 1 << 48

pub data Station { mac: Mac, ip: Ip }

pub const everyone: Station = Station { mac: 0xffff_ffff_ffff, ip: Ip(0xffff_ffff) }

pub data Datagram { from: Station, to: Station, from_port: u16, to_port: u16, payload: [u8] }
  where payload.size <= max_payload_size

// `asker` wants to know which hardware address `wanted` has.
pub data ArpRequest { asker: Station, wanted: Ip }

// A frame is `unsupported` if it's of another protocol, a fragment, or larger than Ethernet allows.
pub type Frame = udp(Datagram) | arp_request(ArpRequest) | unsupported | damaged

pub const max_size = 1514
pub const max_payload_size = max_size - payload_at

// Where the payload starts in a frame that `wrap_udp` completes.
pub const payload_at = 42

// Ethernet pads a shorter frame with zeros.
const min_size = 60

const ip_at = 14
const udp_at = 34
const ipv4_type: u16 = 0x0800
const arp_type: u16 = 0x0806
const udp_protocol: u8 = 17

// An ARP packet starts by naming Ethernet and IPv4, their address sizes, and then its operation.
const arp_request_start: u64 = 0x0001_0800_0604_0001
const arp_reply_start: u64 = 0x0001_0800_0604_0002
const arp_end = 42

pub type Buffer = [u8; max_size]
pub type FrameSize = Int where min_size <= it <= max_size
pub type PayloadSize = Int where 0 <= it <= max_payload_size

pub fn Ip.parse(text: Str) -> Ip? {
  :v4(bits) = try addr.parse(text) else return none
  Ip(bits)
}

pub Ip is Shown {
  fn text(self) -> Text { "{addr.Addr.v4(u32(self))}" }
}

pub inline fn parse(frame: [u8]) -> Frame {
  claim if result is :udp(datagram) { is_udp(frame) and datagram.payload == payload_of(frame) }

  claim if result is :udp(datagram) {
    datagram.from == source_of(frame) and datagram.to == destination_of(frame)
  }

  claim if result is :udp(datagram) {
    datagram.from_port == frame.load_be16(udp_start(frame))
      and datagram.to_port == frame.load_be16(udp_start(frame) + 2)
  }

  if frame.size < ip_at { return :damaged }
  match frame.load_be16(12) {
    frames.ipv4_type => parse_ipv4(frame[ip_at..], from: load_mac(frame, 6), to: load_mac(frame, 0))
    frames.arp_type => parse_arp(frame)
    else => :unsupported
  }
}

inline fn parse_ipv4(packet: [u8], from: Mac, to: Mac) -> Frame {
  if packet.size < 20 or packet[0] >> 4 != 4 { return :damaged }
  is_fragment = packet.load_be16(6) & 0x3fff != 0
  if packet[9] != udp_protocol or is_fragment { return :unsupported }

  header_size = Int(packet[0] & 15) * 4
  total_size = Int(packet.load_be16(2))
  if header_size < 20 or not header_size + 8 <= total_size <= packet.size { return :damaged }
  if checksum(word_sum(packet[..header_size])) != 0 { return :damaged }

  udp = packet[header_size..total_size]
  if udp.load_be16(4) != udp.size { return :damaged }
  if udp.size - 8 > max_payload_size { return :unsupported }
  has_checksum = udp.load_be16(6) != 0
  if has_checksum and udp_checksum(packet[12..20], udp) != 0 { return :damaged }

  :udp(Datagram {
    from: Station { mac: from, ip: Ip(packet.load_be32(12)) },
    to: Station { mac: to, ip: Ip(packet.load_be32(16)) },
    from_port: udp.load_be16(0),
    to_port: udp.load_be16(2),
    payload: udp[8..],
  })
}

fn parse_arp(frame: [u8]) -> Frame {
  if frame.size < arp_end { return :damaged }
  if frame.load_be64(14) != arp_request_start { return :unsupported }
  asker = Station { mac: load_mac(frame, 22), ip: Ip(frame.load_be32(28)) }
  :arp_request(ArpRequest { asker, wanted: Ip(frame.load_be32(38)) })
}

// Who sent an ARP request or reply, or an IPv4 packet of any protocol, if their address is from
// `first` to `last`. That's tested first, so that other frames don't pay for a checksum.
internal inline fn sender_between(frame: [u8], first: u32, last: u32) -> Station? {
  claim result
    == if sender_of(frame) is some(sender) and first <= u32(sender.ip) <= last {
      sender
    } else {
      none
    }

  claim if result is some(sender) and is_udp(frame) { sender == source_of(frame) }

  if frame.size < udp_at { return none }
  match frame.load_be16(12) {
    frames.ipv4_type => {
      address = frame.load_be32(ip_at + 12)
      if not first <= address <= last or not has_sound_header(frame[ip_at..]) { return none }
      Station { mac: load_mac(frame, 6), ip: Ip(address) }
    }
    frames.arp_type => {
      address = frame.load_be32(28)
      if not first <= address <= last or frame.size < arp_end { return none }
      if frame.load_be64(14) is not frames.arp_request_start | frames.arp_reply_start {
        return none
      }

      Station { mac: load_mac(frame, 22), ip: Ip(address) }
    }
    else => none
  }
}

// These are the tests in RFC 1812, 5.2.2. What follows the header may be damaged or missing.
fn has_sound_header(packet: [u8]) -> Bool {
  require packet.size >= 20

  header_size = Int(packet[0] & 15) * 4
  packet[0] >> 4 == 4
    and 20 <= header_size <= min(packet.size, Int(packet.load_be16(2)))
    and checksum(word_sum(packet[..header_size])) == 0
}

// Writes the frame that tells `asker` where `owner` is, and returns its size.
pub fn write_arp_reply(edit buffer: Buffer, owner: Station, asker: Station) -> FrameSize {
  claim buffer.load_be32(6) == owner.mac >> 16
  claim is_arp_reply(buffer[..result], owner, asker)

  write_ethernet(edit buffer, owner.mac, asker.mac, arp_type)
  buffer.store_be64(14, arp_reply_start)
  store_mac(edit buffer, 22, owner.mac)
  buffer.store_be32(28, u32(owner.ip))
  store_mac(edit buffer, 32, asker.mac)
  buffer.store_be32(38, u32(asker.ip))
  pad(edit buffer, arp_end)
}

// Builds a frame around the payload that's already at `payload_at`, and returns the frame's size.
// The port is both the sender's and the receiver's.
pub fn wrap_udp(
  edit buffer: Buffer,
  from: Station,
  to: Station,
  port: u16,
  size: PayloadSize,
) -> FrameSize {
  claim buffer.load_be32(6) == from.mac >> 16
  claim is_on_port(buffer[..result], port)
  claim source_of(buffer[..result]) == from and destination_of(buffer[..result]) == to
  claim payload_of(buffer[..result]) == (old buffer)[payload_at..payload_at + size]

  write_ethernet(edit buffer, from.mac, to.mac, ipv4_type)

  // The headers are summed as numbers, since reading back what was just stored stalls the
  // processor.
  addresses = u64(u32(from.ip)) + u64(u32(to.ip))

  // The IP header has no options and no id, forbids fragmenting, and allows 64 hops.
  version_and_size = 0x4500_0000 + u32(28 + size)
  flags: u32 = 0x4000
  hops_and_protocol: u32 = 0x4011_0000
  ip_sum = checksum(swapped(addresses + version_and_size + flags + hops_and_protocol))
  buffer.store_be32(ip_at, version_and_size)
  buffer.store_be32(ip_at + 4, flags)
  buffer.store_be32(ip_at + 8, hops_and_protocol + ip_sum)
  buffer.store_be32(ip_at + 12, u32(from.ip))
  buffer.store_be32(ip_at + 16, u32(to.ip))

  // The port is in the UDP header twice, and the size is both there and in the pseudo-header.
  end = payload_at + size
  udp_size = u16(8 + size)
  headers = addresses + udp_protocol + 2 * (u64(port) + udp_size)
  udp_sum = checksum(swapped(headers) +% word_sum(buffer[payload_at..end]))
  buffer.store_be16(udp_at, port)
  buffer.store_be16(udp_at + 2, port)
  buffer.store_be16(udp_at + 4, udp_size)
  buffer.store_be16(udp_at + 6, if udp_sum == 0 { 0xffff } else { udp_sum })  // 0 means "none".

  pad(edit buffer, end)
}

// Like `wrap_udp`, but returns a new frame.
pub fn udp_frame(from: Station, to: Station, port: u16, payload: [u8]) -> List<u8> {
  require payload.size <= max_payload_size

  var buffer = [u8(0); max_size]
  buffer[payload_at..payload_at + payload.size].copy_from(payload)
  size = wrap_udp(edit buffer, from, to, port, payload.size)
  copy buffer[..size]
}

fn write_ethernet(edit buffer: Buffer, from: Mac, to: Mac, ether_type: u16) {
  claim buffer.load_be32(0) == to >> 16 and buffer.load_be16(4) == to % 0x1_0000
  claim buffer.load_be32(6) == from >> 16 and buffer.load_be16(10) == from % 0x1_0000
  claim buffer.load_be16(12) == ether_type and buffer[ip_at..] == (old buffer)[ip_at..]

  store_mac(edit buffer, 0, to)
  store_mac(edit buffer, 6, from)
  buffer.store_be16(12, ether_type)
}

// A buffer is reused, so padding that wasn't cleared would leak part of an earlier frame.
fn pad(edit buffer: Buffer, size: Size) -> FrameSize {
  require size <= max_size

  claim result >= size and buffer[..size] == (old buffer)[..size]

  if size >= min_size { return size }
  buffer[size..min_size].fill(0)
  min_size
}

fn load_mac(bytes: [u8], at: Size) -> Mac {
  require at + 6 <= bytes.size

  u64(bytes.load_be16(at)) * 0x1_0000_0000 + u64(bytes.load_be32(at + 2))
}

fn store_mac(edit buffer: Buffer, at: Size, mac: Mac) {
  require at + 6 <= max_size

  buffer.store_be32(at, u32(mac >> 16))
  buffer.store_be16(at + 4, u16.wrap(mac))
}

// `addresses` is the source and destination, as they are in the IP header.
inline fn udp_checksum(addresses: [u8], udp: [u8]) -> u16 {
  require udp.size >= 8

  protocol_and_size = (u64(udp_protocol) << 8) + u64(udp.load_le16(4))
  checksum(word_sum(addresses) +% protocol_and_size +% word_sum(udp))
}

// The Internet checksum comes out the same in either byte order and for words of any width (RFC
// 1071), so this adds little-endian words of 32 bits, and `checksum` folds and swaps the total. No
// IP packet is long enough for that total to wrap.
inline fn word_sum(bytes: [u8]) -> u64 {
  var sum = u64(0)
  for word in 0..bytes.size / 4 { sum +%= u64(bytes.load_le32(word * 4)) }
  if bytes.size % 4 >= 2 { sum +%= u64(bytes.load_le16(bytes.size / 4 * 4)) }
  if bytes.size % 2 == 1 { sum +%= u64(bytes[bytes.size - 1]) }
  sum
}

// Turns a sum of big-endian words into one of little-endian words. Once a sum is folded, a shift by
// a byte is the same as a swap.
inline fn swapped(sum: u64) -> u64 {
  require sum < 1 << 56

  sum << 8
}

// This is 0 for bytes that include their own correct checksum.
inline fn checksum(sum: u64) -> u16 {
  // Adding a number to itself with its halves swapped leaves their sum, and its carry, on top.
  half = u32((sum +% sum.rotate_left(32)) >> 32)
  (~u16((half +% half.rotate_left(16)) >> 16)).swap_bytes()
}
