import codec

const ann: Ip = Ip(0xc0a8_010a)
const bo: Ip = Ip(0xc0a8_0114)

fn parsed(bytes: [u8]) -> Message { parse(bytes) else panic("the message is damaged") }

// Swaps Ann's address with Bo's.
fn swapped(bytes: [u8]) -> List<u8> {
  var out = List.filled(bytes.size, u8(0))
  parsed(bytes).rewrite(edit out, address => address ^ u32(ann) ^ u32(bo))
  out
}

expect udp_port == 4747

test "an announcement, byte for byte" {
  bytes = announce(ann, "Io")
  expect codec.hex(bytes) == "b0d9ef89020109c0a8010a496f"
  expect parsed(bytes).version() == 1 and parsed(bytes).lifetime_seconds() == 9
  expect parsed(bytes).addresses() == [ann]
}

test "each kind is read from its own code" {
  kind = each(Kind.all)
  expect parsed(message(kind, [u8(0); 13])).kind == kind
}

test "each kind's addresses are rewritten, and its checksum is mended" {
  expect swapped(announce(ann, "Io")) == announce(bo, "Io")
  expect swapped(join(ann, bo, "Ann")) == join(bo, ann, "Ann")
  expect swapped(presence(ann, "Ann")) == presence(bo, "Ann")
  expect swapped(roster(3, [(ann, "A"), (bo, "B")])) == roster(3, [(bo, "A"), (ann, "B")])
  expect swapped(roster(3, [])) == roster(3, [])
}

test "the largest roster is rewritten to its last seat" {
  full = roster(3, List.filled(122, (ann, "Annabelle")))
  expect parsed(swapped(full)).addresses() == List.filled(122, bo)
}

test "bytes that only look like an address are left alone" {
  kind = each(Kind.other, Kind.search, Kind.state, Kind.chat)
  bytes = message(kind, concat([u32(ann).be_bytes(), u32(ann).be_bytes()]))
  expect swapped(bytes) == bytes
}

test "a kind from a later version of the game is carried as it is" {
  var bytes = presence(ann, "Ann")
  bytes[4] = each(u8(8), u8(255))
  bytes.store_le32(0, crc.crc32(0, bytes[4..]))
  expect parsed(bytes).kind is :other and swapped(bytes) == bytes
}

test "a message with a flipped bit is refused" {
  bytes = join(ann, bo, "Ann")
  for bit in 0..bytes.size * 8 {
    var flipped = copy bytes
    flipped[bit / 8] ^= u8(1) << (bit % 8)
    expect parse(flipped) is none
  }
}

test "a message that ends inside a field is refused, even with a good checksum" {
  (kind, size) = each(
    (Kind.search, 0),
    (Kind.announce, 5),
    (Kind.join, 7),
    (Kind.presence, 3),
    (Kind.roster, 0),
    (Kind.roster, 12),
    (Kind.roster, 14),
  )

  expect parse(message(kind, List.filled(size, u8(1)))) is none
}
