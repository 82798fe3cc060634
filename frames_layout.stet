// Where a frame keeps what, in words that claims can use.
//
// The numbers are from the standards, and not from the code that they judge. Nothing here covers
// the IP and UDP checksums, which frames.tests compares with a plain version.

part of frames

// Whether a frame holds one whole UDP datagram, over IPv4.
internal spec fn is_udp(frame: [u8]) -> Bool {
  opaque
  frame.size >= 42
    and frame.load_be16(12) == 0x0800
    and 0x45 <= frame[14] <= 0x4f
    and frame.load_be16(20) % 0x4000 == 0
    and frame[23] == 17
    and udp_start(frame) + 8 <= udp_end(frame) <= frame.size
    and frame.load_be16(udp_start(frame) + 4) == udp_end(frame) - udp_start(frame)
}

internal spec fn is_on_port(frame: [u8], port: u16) -> Bool {
  is_udp(frame)
    and frame.load_be16(udp_start(frame)) == port
    and frame.load_be16(udp_start(frame) + 2) == port
}

internal spec fn payload_of(frame: [u8]) -> [u8] {
  if is_udp(frame) { frame[udp_start(frame) + 8..udp_end(frame)] } else { [] }
}

internal spec fn source_of(frame: [u8]) -> Station { station_at(frame, mac_at: 6, address_at: 26) }

internal spec fn destination_of(frame: [u8]) -> Station {
  station_at(frame, mac_at: 0, address_at: 30)
}

// Whether a frame tells `asker` where `owner` is.
internal spec fn is_arp_reply(frame: [u8], owner: Station, asker: Station) -> Bool {
  frame.size >= 42
    and frame.load_be16(12) == 0x0806
    and frame.load_be64(14) == 0x0001_0800_0604_0002
    and station_at(frame, mac_at: 22, address_at: 28) == owner
    and station_at(frame, mac_at: 32, address_at: 38) == asker
}

// Who sent a frame, if it's an ARP request or reply, or IPv4 with a sound header.
internal spec fn sender_of(frame: [u8]) -> Station? {
  opaque
  is_arp = frame.size >= 42
    and frame.load_be16(12) == 0x0806
    and 0x0001_0800_0604_0001 <= frame.load_be64(14) <= 0x0001_0800_0604_0002
  if is_arp { return station_at(frame, mac_at: 22, address_at: 28) }

  is_ipv4 = frame.size >= 34
    and frame.load_be16(12) == 0x0800
    and 0x45 <= frame[14] <= 0x4f
    and udp_start(frame) <= min(frame.size, udp_end(frame))
    and checksum(word_sum(frame[14..udp_start(frame)])) == 0
  if is_ipv4 { source_of(frame) } else { none }
}

spec fn udp_start(frame: [u8]) -> Int { 14 + 4 * ((frame.get(14) else 0) % 16) }
spec fn udp_end(frame: [u8]) -> Int { 14 + (frame.be16(16) else 0) }

spec fn station_at(frame: [u8], mac_at: Int, address_at: Int) -> Station {
  opaque
  Station {
    mac: u64(frame.be32(mac_at) else 0) * 0x1_0000 + (frame.be16(mac_at + 4) else 0),
    ip: Ip(frame.be32(address_at) else 0),
  }
}
