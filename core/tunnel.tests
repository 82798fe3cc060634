fn relayed(from: HostNumber, to: HostNumber?, message: [u8]) -> List<u8> {
  var buffer = [u8(0xee); frames.max_size]
  size = write_relayed_header(edit buffer, from, to)
  concat([buffer[..size], message])
}

test "headers, byte for byte" {
  expect relayed(10, 254, []) == [10, 254]
  expect relayed(10, none, []) == [10, 0]
  expect relayed(255, 0x01_0203, []) == [255, 0, 0, 255, 255, 1, 2, 3]
  expect field_of(Player { home: 2, host: 10 }) == 0x0200_000a
}

test "a relayed message reads back" (from: HostNumber, to: HostNumber?, message: List<u8>) {
  packet = relayed(from, to, message)
  expect parse(packet) == :relayed(Relayed { from, to, message })
}

test "a header that's cut short or names host 0 is damaged" {
  header = relayed(300, 400, [])
  for size in 0..header.size { expect parse(header[..size]) is :damaged }
  expect parse([255, 0, 0, 0, 7]) is :damaged and parse([7, 255, 0, 0, 0]) is :damaged
}

fn announcement(from: HostNumber, stamp: Reading, message: [u8]) -> List<u8> {
  var buffer = [u8(0xee); frames.max_size]
  size = write_announcement_header(edit buffer, from)
  stamp_announcement(edit buffer, stamp)
  concat([buffer[..size], message])
}

test "timed packets, byte for byte" {
  reading = Reading { epoch: 0x0708, time: 0x0102 }
  quoted = Reading { epoch: 0x0506, time: 0x0304 }
  expect clock_request(reading) == [0, 0, 7, 8, 0, 0, 0, 0, 1, 2]
  for (answers, quote) in [
    (Question.request(quoted), [u8(0), 5, 6, 0, 0, 0, 0, 3, 4]),
    (Question.nothing, [u8(1), 0, 0, 0, 0, 0, 0, 0, 0]),
    (Question.stamp(quoted), [u8(2), 5, 6, 0, 0, 0, 0, 3, 4]),
  ] {
    expect clock_packet(Report { reading, run_id: 0x090a, answers })
      == concat([[0, 1, 7, 8, 0, 0, 0, 0, 1, 2, 9, 10], quote])
  }

  expect announcement(10, reading, [99]) == [0, 2, 7, 8, 0, 0, 0, 0, 1, 2, 10, 99]
}

test "timed packets read back" (from: HostNumber, report: Report, message: List<u8>) {
  stamp = report.reading
  request = clock_request(stamp)
  clock = clock_packet(report)
  packet = announcement(from, stamp, message)
  expect parse(request) == :clock_wanted(stamp) and parse(clock) == :clock(report)
  expect parse(packet) == :announcement(Announcement { from, stamp, message })
}

test "a timed packet of the wrong size or an unknown type is damaged" {
  reading = Reading { epoch: 1, time: 1 }
  header = announcement(300, reading, [])
  for size in 0..header.size { expect parse(header[..size]) is :damaged }
  clock = clock_packet(Report { reading, run_id: 1, answers: :nothing })
  for whole in [concat([clock]), concat([clock_request(reading)])] {
    for size in 0..whole.size { expect parse(whole[..size]) is :damaged }
    expect parse(whole + [0]) is :damaged
  }

  expect parse(concat([clock[..12], [3], clock[13..]])) is :damaged
  expect parse(concat([[0, 3], header[2..]])) is :damaged
}
