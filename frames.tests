import codec

const ann = Station { mac: 0x0010_5a00_000a, ip: Ip(0xc0a8_010a) }
const bo = Station { mac: 0x0010_5a00_0014, ip: Ip(0xc0a8_0114) }

// RFC 1071, one 16-bit word at a time.
fn plain_checksum(bytes: [u8]) -> u16 {
  var sum = 0
  for at, byte in bytes {
    sum += if at % 2 == 0 { Int(byte) * 256 } else { Int(byte) }
  }

  while sum > 0xffff { sum = sum % 0x1_0000 + sum / 0x1_0000 }
  u16(0xffff - sum)
}

fn mend_ip_checksum(edit frame: [u8]) {
  frame.store_be16(24, 0)
  frame.store_be16(24, plain_checksum(frame[14..14 + Int(frame[14] & 15) * 4]))
}

expect Ip.parse("192.168.1.10") == ann.ip and "{ann.ip}" == "192.168.1.10"
expect Ip.parse("::1") is none and Ip.parse("192.168.1") is none

test "a UDP frame, byte for byte" {
  expect codec.hex(udp_frame(ann, bo, 4747, "hello"))
    == "00105a00001400105a00000a0800"
      + "45000021000040004011b75dc0a8010ac0a80114"
      + "128b128b000d137d68656c6c6f"
      + "00".repeat(13)
}

test "the checksum matches a plain version" (bytes: List<u8>) {
  expect checksum(word_sum(bytes)) == plain_checksum(bytes)
}

test "payloads of every size have good checksums, and read back" {
  for size in 0..=max_payload_size {
    payload = List.filled_by(size, at => u8.wrap(255 - at * size))
    frame = udp_frame(ann, bo, 9, payload)
    expect has_good_checksums(frame, size)
    expect parse(frame) == :udp(Datagram { from: ann, to: bo, from_port: 9, to_port: 9, payload })
  }
}

fn has_good_checksums(frame: [u8], size: Size) -> Bool {
  plain_checksum(frame[14..34]) == 0
    and plain_checksum(concat([[0, 17], frame[38..40], frame[26..42 + size]])) == 0
}

type Payload = List<u8> where it.size <= max_payload_size

test "any stations and port have good checksums" (
  from: Station,
  to: Station,
  port: u16,
  payload: Payload,
) {
  frame = udp_frame(from, to, port, payload)
  expect has_good_checksums(frame, payload.size)
  expect parse(frame) == :udp(Datagram { from, to, from_port: port, to_port: port, payload })
}

test "the checksums hold at the ends of every range" {
  from = Station { ..ann, ip: Ip(each(0, 0x0a00_0001, 0x8000_0000, 0xffff_ffff)) }
  to = Station { ..bo, ip: Ip(each(0, 0x0a00_0001, 0x8000_0000, 0xffff_ffff)) }
  payload = List.filled(each(0, 1, max_payload_size), each(u8(0), u8(255)))
  expect has_good_checksums(udp_frame(from, to, each(u16(0), u16(0xffff)), payload), payload.size)
}

test "a UDP checksum is never written as 0, which means that there's none" {
  for word in 0..=0xffff {
    expect udp_frame(ann, bo, 9, u16(word).be_bytes()).load_be16(40) != 0
  }
}

test "a frame with IP options and no UDP checksum is accepted" {
  plain = udp_frame(ann, bo, 9, "hello")
  var frame = concat([plain[..34], [1, 1, 1, 0], plain[34..]])
  frame[14] = 0x46
  frame[17] += 4
  frame.store_be16(44, 0)
  mend_ip_checksum(edit frame)
  expect parse(frame) is :udp(datagram) and datagram.payload == "hello".bytes
}

// Other network stacks don't write the header that `wrap_udp` does.
test "any service, id, hop limit, options and trailer are accepted" (
  service: u8,
  id: u16,
  hops: u8,
  trailer: List<u8>,
) {
  plain = udp_frame(ann, bo, 9, "hello")
  for words in 0..=10 {
    var frame = concat([plain[..34], List.filled(4 * words, u8(1)), plain[34..47], trailer])
    frame[14] = u8(0x45 + words)
    frame[15] = service
    frame.store_be16(16, u16(33 + 4 * words))
    frame.store_be16(18, id)
    frame[22] = hops
    for flags in [u8(0), u8(0x40)] {
      frame[20] = flags
      mend_ip_checksum(edit frame)
      expect parse(frame) == parse(plain)
    }
  }
}

test "a fragment is unsupported, whatever its offset" {
  var frame = udp_frame(ann, bo, 9, "hello")
  frame.store_be16(20, u16(1) << each(0..14))
  mend_ip_checksum(edit frame)
  expect parse(frame) is :unsupported
}

test "a UDP size that disagrees with the IP header is damaged, even with no checksum" {
  var frame = udp_frame(ann, bo, 9, "hello")
  frame.store_be16(38, u16(each(0, 7, 12, 14, 0xffff)))
  frame.store_be16(40, 0)
  expect parse(frame) is :damaged
}

test "a frame that's cut short or has a flipped bit is refused" {
  frame = udp_frame(ann, bo, 9, "long enough to need no padding")
  for size in 0..frame.size { expect parse(frame[..size]) is :damaged }
  for bit in 14 * 8..frame.size * 8 {
    var flipped = copy frame
    flipped[bit / 8] ^= u8(1) << (bit % 8)
    expect parse(flipped) is :damaged | :unsupported
  }
}

test "fragments, TCP and other kinds of frame are unsupported" {
  (at, byte) = each((20, u8(0x20)), (21, u8(1)), (23, u8(6)), (12, u8(0x86)))
  var frame = udp_frame(ann, bo, 9, "hello")
  frame[at] = byte
  mend_ip_checksum(edit frame)
  expect parse(frame) is :unsupported
}

test "a jumbo frame is unsupported" {
  var frame = udp_frame(ann, bo, 9, List.filled(max_payload_size, u8(0))) + [0]
  frame[17] += 1
  frame[39] += 1
  frame.store_be16(40, 0)
  mend_ip_checksum(edit frame)
  expect parse(frame) is :unsupported
}

test "padding holds nothing of an earlier frame" {
  var buffer = [u8(0xee); max_size]
  size = wrap_udp(edit buffer, ann, bo, 9, 1)
  expect buffer[..size] == udp_frame(ann, bo, 9, [0xee])
}

test "an ARP request and its reply, byte for byte" {
  hex = "ffffffffffff00105a00000a0806000108000604000100105a00000ac0a8010a000000000000c0a80114"
  request = codec.from_hex(hex) else panic("that's hex")
  expect parse(request) == :arp_request(ArpRequest { asker: ann, wanted: bo.ip })
  expect parse(request[..41]) is :damaged

  // Ethernet pads a request, and a repeater may put its own address on the frame.
  repeated = concat([request[..6], [u8(7); 6], request[12..], [u8(0); 18]])
  expect parse(repeated) == parse(request)

  var buffer = [u8(0xee); max_size]
  size = write_arp_reply(edit buffer, owner: bo, asker: ann)
  expect codec.hex(buffer[..42])
    == "00105a00000a00105a0000140806000108000604000200105a000014c0a8011400105a00000ac0a8010a"
  expect buffer[42..size] == [u8(0); 18]
  expect parse(buffer[..size]) is :unsupported
}
