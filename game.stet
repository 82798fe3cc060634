// The messages of Comet Rally, an abandoned racing game that only plays on a local network.
//
// Each is one UDP datagram, from and to port 4747. It starts with a little-endian CRC-32 of the
// rest, and a byte for its kind. What follows, from byte 5, depends on that:
//
//   1 search    version (1). Broadcast. The game lists the matches that answer within 50 ms.
//   2 announce  version (1), lifetime in seconds (1), HOST (4), title. A host broadcasts this each
//               second, and answers searches with it. A lifetime of 0 withdraws the match.
//   3 join      PLAYER (4), HOST (4), name
//   4 roster    laps (1), and then for each seat PLAYER (4), name (8). An empty seat is 0.0.0.0.
//   5 state     the car's position and controls, many times a second
//   6 presence  PLAYER (4), name. Broadcast ten times a second from the lobby.
//   7 chat      text
//
// The fields in capitals are IPv4 addresses.

pub module

part game_layout

must not panic

import crc
import ./frames { Ip }

pub const udp_port: u16 = 4747

// An address field that holds 0.0.0.0 names nobody.
pub const nobody: u32 = 0

const checksum_size = 4
const header_size = 5
const seat_size = 12

// A message of a kind that isn't listed above is `other`, and has no address fields.
pub table Kind | code: u8 | min_size: u8 {
  other        | 0        | 5
  search       | 1        | 6
  announce     | 2        | 11
  join         | 3        | 13
  roster       | 4        | 6
  state        | 5        | 5
  presence     | 6        | 9
  chat         | 7        | 5
}

// There's an address at `first`, and then at every `stride` bytes.
data AddressFields { first: u8, stride: u8 = 4, count: u8 }

// This is the one declaration of what a bridge may rewrite.
table address_fields(kind: Kind, size: frames.PayloadSize) -> AddressFields {
  :announce                            | _ => AddressFields { first: 7, count: 1 }
  :join                                | _ => AddressFields { first: 5, count: 2 }
  :roster                              | _ => AddressFields { first: 6, stride: seat_size, count: u8(size / seat_size) }
  :presence                            | _ => AddressFields { first: 5, count: 1 }
  :other or :search or :state or :chat | _ => AddressFields { first: 0, count: 0 }
}

// A message whose checksum and size have been checked.
pub type Message { pub readonly kind: Kind, pub readonly bytes: [u8] }
  where header_size <= bytes.size <= frames.max_payload_size and is_whole(kind, bytes.size)
  claim is_sound(@bytes) and @kind.code == if @bytes[4] <= 7 { @bytes[4] } else { 0 }

fn is_whole(kind: Kind, size: Size) -> Bool {
  size >= kind.min_size and (kind is not :roster or size % seat_size == kind.min_size)
}

// Returns none if the message is damaged.
pub inline fn parse(bytes: [u8]) -> Message? {
  claim (result is not none) == is_sound(bytes)
  claim if result is some(found) {
    found.bytes == bytes and found.kind.code == if bytes[4] <= 7 { bytes[4] } else { 0 }
  }

  if not header_size <= bytes.size <= frames.max_payload_size { return none }
  kind = Kind.all.get(bytes[checksum_size]) else Kind.other
  if not is_whole(kind, bytes.size) or bytes.load_le32(0) != checksum(bytes) { return none }
  Message { kind, bytes }
}

// A host only answers searches from its own version of the game.
pub fn Message.version(self) -> u8 {
  require @kind is :search | :announce

  @bytes[5]
}

pub fn Message.lifetime_seconds(self) -> u8 {
  require @kind is :announce

  @bytes[6]
}

// Copies the message to `out`, with each address replaced by what `convert` returns for it.
pub inline fn Message.rewrite<E>(self, edit out: [u8], convert: fn(u32) -> u32 fails E) fails E {
  require out.size == @bytes.size

  claim every at in 0..out.size { out[at] == @bytes[at] or may_change(@bytes[4], at) }
  claim if @kind is :other | :search | :state | :chat { out == @bytes }
  claim if succeeds { is_sound(out) }

  out.copy_from(@bytes)
  count = @address_count()
  if count == 0 { return }
  for field in 0..count {
    invariant every at in 0..out.size { out[at] == @bytes[at] or may_change(@bytes[4], at) }
    invariant out[4] == @bytes[4]

    @put_address(edit out, field, convert(@address(field)))
  }

  seal(edit out)
}

// The addresses in the message, in order.
pub fn Message.addresses(self) -> List<Ip> {
  List.filled_by(@address_count(), field => Ip(@address(field)))
}

internal inline fn Message.address_count(self) -> Size {
  claim result == count_addresses(@bytes)

  Int(address_fields(@kind, @bytes.size).count)
}

inline fn Message.address_at(self, field: Int) -> Int {
  require 0 <= field < @address_count()

  claim result == address_offset(@bytes[4], field) and 5 <= result <= @bytes.size - 4
  claim every at in result..result + 4 { may_change(@bytes[4], at) }

  fields = address_fields(@kind, @bytes.size)
  fields.first + field * fields.stride
}

internal inline fn Message.address(self, field: Int) -> u32 {
  require 0 <= field < @address_count()

  claim result == address_in(@bytes, field)

  @bytes.load_be32(@address_at(field))
}

// Sets one address in a copy of the message.
inline fn Message.put_address(self, edit out: [u8], field: Int, address: u32) {
  require 0 <= field < @address_count(), out.size == @bytes.size
  proved require out[4] == @bytes[4]

  claim out[4] == @bytes[4] and address_in(out, field) == address
  claim every earlier in 0..field { address_in(out, earlier) == address_in(old out, earlier) }
  claim every at in 0..out.size { out[at] == (old out)[at] or may_change(@bytes[4], at) }

  out.store_be32(@address_at(field), address)
}

// Mends a message's checksum.
inline fn seal(edit bytes: [u8]) {
  require bytes.size >= checksum_size

  claim has_good_checksum(bytes) and bytes[4..] == (old bytes)[4..]
  claim every field in 0..count_addresses(bytes) {
    address_in(bytes, field) == address_in(old bytes, field)
  }

  bytes.store_le32(0, checksum(bytes))
}

fn checksum(message: [u8]) -> u32 {
  require message.size >= checksum_size

  crc.crc32(0, message[checksum_size..])
}

// The rest of this module writes messages as the game does, for simulations and tests.

pub fn message(kind: Kind, body: [u8]) -> List<u8> {
  var bytes = concat([[0, 0, 0, 0, kind.code], body])
  seal(edit bytes)
  bytes
}

pub fn search(version: u8 = 1) -> List<u8> { message(:search, [version]) }

pub fn announce(host: Ip, title: Str, lifetime_seconds: u8 = 9, version: u8 = 1) -> List<u8> {
  message(:announce, concat([[version, lifetime_seconds], u32(host).be_bytes(), title]))
}

pub fn join(player: Ip, host: Ip, name: Str) -> List<u8> {
  message(:join, concat([u32(player).be_bytes(), u32(host).be_bytes(), name]))
}

// A name is cut to eight bytes, or padded with zeros.
pub fn roster(laps: u8, seats: [(Ip, Str)]) -> List<u8> {
  var body: List<u8> = [laps]
  for (player, name) in seats {
    var seat = [u8(0); seat_size]
    shown = name.bytes.first_items(8)
    seat.store_be32(0, u32(player))
    seat[4..4 + shown.size].copy_from(shown)
    body.extend(seat)
  }

  message(:roster, body)
}

pub fn presence(player: Ip, name: Str) -> List<u8> {
  message(:presence, concat([u32(player).be_bytes(), name]))
}
