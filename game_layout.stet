// The layout at the top of game.stet, in words that claims can use.
//
// It repeats the numbers on purpose. If it took them from the code's tables, one slip would change
// both the code and what's claimed of it.

part of game

// Whether the game would accept these bytes as a message.
internal spec fn is_sound(bytes: [u8]) -> Bool {
  opaque
  5 <= bytes.size <= 1472 and has_good_checksum(bytes) and match bytes[4] {
    1 => bytes.size >= 6
    2 => bytes.size >= 11
    3 => bytes.size >= 13
    4 => bytes.size % 12 == 6
    6 => bytes.size >= 9
    else => true
  }
}

spec fn has_good_checksum(bytes: [u8]) -> Bool {
  bytes.size >= 4 and bytes.load_le32(0) == crc.crc32_of(0, bytes[4..])
}

internal spec fn is_search(bytes: [u8]) -> Bool { bytes.get(4) == 1 }
internal spec fn is_announcement(bytes: [u8]) -> Bool { bytes.get(4) == 2 }
internal spec fn version_in(bytes: [u8]) -> u8 { bytes.get(5) else 0 }
internal spec fn lifetime_in(bytes: [u8]) -> u8 { bytes.get(6) else 0 }

// Whether a byte is in the checksum or an address, in a message whose kind has this code.
spec fn may_change(code: u8, at: Int) -> Bool {
  at < 4 or match code {
    2 => 7 <= at < 11
    3 => 5 <= at < 13
    4 => at >= 6 and (at - 6) % 12 < 4
    6 => 5 <= at < 9
    else => false
  }
}

// Whether two messages are sound, and differ in nothing but their checksums and addresses.
internal spec fn are_alike(one: [u8], other: [u8]) -> Bool {
  opaque
  is_sound(one)
    and is_sound(other)
    and one.size == other.size
    and one[4] == other[4]
    and every at in 0..one.size { one[at] == other[at] or may_change(one[4], at) }
}

internal spec fn count_addresses(bytes: [u8]) -> Int {
  match bytes.get(4) else 0 {
    2 | 6 => 1
    3 => 2
    4 => (bytes.size - 6) / 12
    else => 0
  }
}

// What's in one of a message's address fields, which are counted from 0.
internal spec fn address_in(bytes: [u8], field: Int) -> u32 {
  opaque
  at = address_offset(bytes.get(4) else 0, field)
  if 0 <= at <= bytes.size - 4 { bytes.load_be32(at) } else { 0 }
}

spec fn address_offset(code: u8, field: Int) -> Int {
  match code {
    2 => 7
    4 => 6 + 12 * field
    else => 5 + 4 * field
  }
}
