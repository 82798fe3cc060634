// The packets that bridges send to each other.
//
//   FROM TO message           a game message for one player
//   FROM 0 message            a broadcast
//
// FROM and TO are host numbers, in the sending and the receiving home. One below 255 takes a byte,
// and any other is the byte 255 and three more. So between /24 networks, two bytes stand for a
// frame's 42 bytes of headers. No packet depends on an earlier one for its meaning, so they can be
// lost, repeated and reordered.
//
// In a tunnel, each of a message's address fields holds a home's id and then a host number, or zero
// for an empty seat. The message's own checksum covers it in that form.

must not panic

import ../frames { Buffer }
import ./addresses { HostNumber, Player }

const long_host: u8 = 255

pub const max_header_size = 8

pub type HeaderSize = Int where 0 <= it <= max_header_size

// `to` is none for a broadcast.
pub data Relayed { from: HostNumber, to: HostNumber?, message: [u8] }

pub type Packet = relayed(Relayed) | damaged

pub inline fn parse(packet: [u8]) -> Packet {
  (from, after_from) = read_host(packet) else return :damaged
  if after_from is [0, ..] {
    return :relayed(Relayed { from, to: none, message: after_from[1..] })
  }

  (to, message) = read_host(after_from) else return :damaged
  :relayed(Relayed { from, to, message })
}

// Returns the host number at the start of the bytes, and what follows it.
inline fn read_host(bytes: [u8]) -> (HostNumber, [u8])? {
  first = try bytes.first()
  if first != long_host { return (try HostNumber.of(first), bytes[1..]) }
  if bytes.size < 4 { return none }
  (try HostNumber.of(bytes.load_be32(0) & 0xff_ffff), bytes[4..])
}

pub fn write_relayed_header(edit buffer: Buffer, from: HostNumber, to: HostNumber?) -> HeaderSize {
  from_size = write_host(edit buffer, from)
  from_size + write_host(edit buffer[from_size..], to else 0)
}

inline fn write_host(edit out: [u8], host: u32) -> Int {
  require out.size >= 4, host < 1 << 24

  if host < long_host {
    out[0] = u8(host)
    return 1
  }

  out.store_be32(0, (u32(long_host) << 24) + host)
  4
}

// What an address field holds in a tunnel.
pub fn field_of(player: Player) -> u32 {
  claim result != 0 and player_in(result) == player

  (u32(player.home) << 24) + player.host
}

pub fn player_in(field: u32) -> Player? {
  Player { home: u8(field >> 24), host: try HostNumber.of(field & 0xff_ffff) }
}
