const base: u32 = 0xc0a8_0100

fn at(host: u32) -> Ip { Ip(base + host) }

// Home 1, which is 192.168.1.0/24, with the aliases .200 to .202.
fn small_book() -> AddressBook {
  network = Network { base, first_alias: base + 200, last_alias: base + 202, broadcast: base + 255 }
  AddressBook(1, network)
}

test "three players who share an address are told apart" {
  var book = small_book()
  for (home, ip) in [(u8(1), at(10)), (u8(2), at(200)), (u8(3), at(201)), (u8(2), at(200))] {
    expect book.admit(Player { home, host: 10 }, payer: 2) == ip
    expect book.player_at(ip) == Player { home, host: 10 }
  }
}

test "a full pool turns a newcomer away, and keeps everyone else" {
  var book = small_book()
  for host in 1..=3 {
    expect book.admit(Player { home: 2, host: u32(host) }, payer: 2) is not none
  }

  expect book.admit(Player { home: 2, host: 4 }, payer: 2) is none
  expect book.admit(Player { home: 2, host: 3 }, payer: 2) == at(202)
}

test "nobody has an unused alias, an end of the network or an address outside it" {
  expect small_book().player_at(each(at(200), at(0), at(255), at(266), Ip(0))) is none
}

test "a local player can't be in the pool or outside the network" {
  var book = small_book()
  expect book.admit(Player { home: 1, host: each(200, 202, 255, 0xff_ffff) }, payer: 2) is none
  expect book.admit(Player { home: 1, host: 203 }, payer: 2) == at(203)
  expect book.remote_players.is_empty()
}
