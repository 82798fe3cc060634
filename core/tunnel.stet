// The packets that bridges send to each other.
//
//   FROM TO message           a game message for one player
//   FROM 0 message            a broadcast
//   0 0 READING               a request for the receiver's clock, dated by the sender's
//   0 1 READING RUN QUOTE     a reading of the sender's clock, its run id, and what that answers
//   0 2 READING FROM message  an announcement, stamped with when it was made by the receiver's clock
//
// A READING is 2 bytes of epoch and 6 of time, and RUN is 2 bytes. QUOTE is the type and the
// READING of the packet that's answered, or 1 and eight zeros if there's none.
//
// FROM and TO are host numbers, in the sending and the receiving home. One below 255 takes a byte,
// and any other is the byte 255 and three more. So between /24 networks, two bytes stand for a
// frame's 42 bytes of headers. No packet depends on an earlier one for its meaning, so they can be
// lost, repeated and reordered.
//
// In a tunnel, each of a message's address fields holds a home's id and then a host number, or zero
// for an empty seat. The message's own checksum covers it in that form.

must not panic

import ../frames { Buffer }
import ./addresses { HostNumber, Player }
import ./clocks { Question, Reading, Report }

const long_host: u8 = 255

const request_code: u8 = 0
const clock_code: u8 = 1
const announcement_code: u8 = 2
const reading_end = 10
const quote_at = 12
const report_size = 21

pub const max_header_size = reading_end + 4

pub type HeaderSize = Int where 0 <= it <= max_header_size

// `to` is none for a broadcast.
pub data Relayed { from: HostNumber, to: HostNumber?, message: [u8] }

pub data Announcement { from: HostNumber, stamp: Reading, message: [u8] }

pub type Packet =
  | relayed(Relayed)
  | announcement(Announcement)
  | clock_wanted(Reading)
  | clock(Report)
  | damaged

pub inline fn parse(packet: [u8]) -> Packet {
  if packet is [0, ..] { return parse_timed(packet) }
  (from, after_from) = read_host(packet) else return :damaged
  if after_from is [0, ..] {
    return :relayed(Relayed { from, to: none, message: after_from[1..] })
  }

  (to, message) = read_host(after_from) else return :damaged
  :relayed(Relayed { from, to, message })
}

fn parse_timed(packet: [u8]) -> Packet {
  if packet.size < reading_end { return :damaged }
  reading = read_reading(packet, 2)
  if packet[1] == request_code and packet.size == reading_end { return :clock_wanted(reading) }
  if packet[1] == clock_code and packet.size == report_size {
    answers: Question = match packet[quote_at] {
      tunnel.request_code => :request(read_reading(packet, quote_at + 1))
      tunnel.clock_code => :nothing
      tunnel.announcement_code => :stamp(read_reading(packet, quote_at + 1))
      else => return :damaged
    }

    return :clock(Report { reading, run_id: packet.load_be16(reading_end), answers })
  }

  if packet[1] != announcement_code { return :damaged }
  (from, message) = read_host(packet[reading_end..]) else return :damaged
  :announcement(Announcement { from, stamp: reading, message })
}

fn read_reading(packet: [u8], at: Size) -> Reading {
  require at <= packet.size - 8

  Reading { epoch: packet.load_be16(at), time: Int(packet.load_be64(at) & 0xffff_ffff_ffff) }
}

// Returns the host number at the start of the bytes, and what follows it.
inline fn read_host(bytes: [u8]) -> (HostNumber, [u8])? {
  first = try bytes.first()
  if first != long_host { return (try HostNumber.of(first), bytes[1..]) }
  if bytes.size < 4 { return none }
  (try HostNumber.of(bytes.load_be32(0) & 0xff_ffff), bytes[4..])
}

pub fn write_relayed_header(edit buffer: Buffer, from: HostNumber, to: HostNumber?) -> HeaderSize {
  from_size = write_host(edit buffer, from)
  from_size + write_host(edit buffer[from_size..], to else 0)
}

// The header isn't complete until `stamp_announcement` is called, once for each receiver.
pub fn write_announcement_header(edit buffer: Buffer, from: HostNumber) -> HeaderSize {
  buffer.store_be16(0, announcement_code)
  reading_end + write_host(edit buffer[reading_end..], from)
}

pub fn stamp_announcement(edit buffer: Buffer, stamp: Reading) {
  claim every size in 0..=frames.max_size {
    if parse((old buffer)[..size]) is :announcement(unstamped) {
      parse(buffer[..size]) is :announcement(stamped)
        and stamped.stamp == stamp
        and stamped.from == unstamped.from
        and stamped.message == unstamped.message
    }
  }

  write_reading(edit buffer, 2, stamp)
}

pub fn clock_request(asked: Reading) -> [u8; reading_end] {
  claim parse(result) == :clock_wanted(asked)

  var packet = [u8(0); reading_end]
  packet[1] = request_code
  write_reading(edit packet, 2, asked)
  packet
}

pub fn clock_packet(report: Report) -> [u8; report_size] {
  claim parse(result) == :clock(report)

  (code, quoted) = match report.answers {
    :request(asked) => (request_code, asked)
    :nothing => (clock_code, Reading { epoch: 0, time: 0 })
    :stamp(stamp) => (announcement_code, stamp)
  }

  var packet = [u8(0); report_size]
  packet[1] = clock_code
  write_reading(edit packet, 2, report.reading)
  packet.store_be16(reading_end, report.run_id)
  packet[quote_at] = code
  write_reading(edit packet, quote_at + 1, quoted)
  packet
}

fn write_reading(edit packet: [u8], at: Size, reading: Reading) {
  require at <= packet.size - 8

  packet.store_be64(at, (u64(reading.epoch) << 48) + u64(reading.time))
}

inline fn write_host(edit out: [u8], host: u32) -> Int {
  require out.size >= 4, host < 1 << 24

  if host < long_host {
    out[0] = u8(host)
    return 1
  }

  out.store_be32(0, (u32(long_host) << 24) + host)
  4
}

// What an address field holds in a tunnel.
pub fn field_of(player: Player) -> u32 {
  claim result != 0 and player_in(result) == player

  (u32(player.home) << 24) + player.host
}

pub fn player_in(field: u32) -> Player? {
  Player { home: u8(field >> 24), host: try HostNumber.of(field & 0xff_ffff) }
}
