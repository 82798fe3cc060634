fn relayed(from: HostNumber, to: HostNumber?, message: [u8]) -> List<u8> {
  var buffer = [u8(0xee); frames.max_size]
  size = write_relayed_header(edit buffer, from, to)
  concat([buffer[..size], message])
}

test "headers, byte for byte" {
  expect relayed(10, 254, []) == [10, 254]
  expect relayed(10, none, []) == [10, 0]
  expect relayed(255, 0x01_0203, []) == [255, 0, 0, 255, 255, 1, 2, 3]
  expect field_of(Player { home: 2, host: 10 }) == 0x0200_000a
}

test "a relayed message reads back" (from: HostNumber, to: HostNumber?, message: List<u8>) {
  packet = relayed(from, to, message)
  expect parse(packet) == :relayed(Relayed { from, to, message })
}

test "a header that's cut short or names host 0 is damaged" {
  header = relayed(300, 400, [])
  for size in 0..header.size { expect parse(header[..size]) is :damaged }
  expect parse([255, 0, 0, 0, 7]) is :damaged and parse([7, 255, 0, 0, 0]) is :damaged
}
