// Times a bridge on each kind of traffic, between two homes that each have many players.

import lanbridge { Bridge, HomeId, Outcome, Settings }
import extra/timing
import ../frames { Ip, Station }
import ../game

// The frames that home 1 hears, and the packets that it sends to home 2 for them.
data Traffic { name: Text, heard: timing.Inputs<List<u8>>, tunneled: timing.Inputs<List<u8>> }

fn new_bridge(home: HomeId, peer: HomeId, now: MonotonicTime) -> Bridge {
  settings = Settings {
    home,
    peers: [peer],
    network: "10.0.0.0/8",
    first_alias: "10.128.0.0",
    last_alias: "10.255.255.254",
    run_id: 1,
  }

  Bridge(settings, now)
}

fn player(n: Int) -> Station { Station { mac: u64(n + 1), ip: Ip(u32(0x0a00_0001 + n)) } }
fn alias(n: Int) -> Station { Station { mac: 0, ip: Ip(u32(0x0a80_0000 + n)) } }

// Passes a frame from either home to the other, and any reply back. Returns the packet that
// crossed.
fn cross(
  edit near: Bridge,
  edit far: Bridge,
  near_id: HomeId,
  frame: [u8],
  now: MonotonicTime,
) -> List<u8> {
  far_id: HomeId = if near_id == 1 { 2 } else { 1 }
  var packet = List<u8>()
  _ = near.from_lan(frame, now, (_, bytes) => packet.extend(bytes))
  outcome = far.from_tunnel(near_id, packet, now, (route, bytes) => {
    if route is :home(_) {
      _ = near.from_tunnel(far_id, bytes, now, (_, _) => {})
    }
  })

  if outcome is :dropped(problem) { fail problem }
  packet
}

// These return a trace of what was sent, so that the compiler can't skip making it.
fn hear(edit bridge: Bridge, frame: [u8], now: MonotonicTime) -> (Outcome, u8) {
  var last = u8(0)
  outcome = bridge.from_lan(frame, now, (_, bytes) => { last ^= bytes[bytes.size - 1] })
  (outcome, last)
}

fn receive(edit bridge: Bridge, packet: [u8], now: MonotonicTime) -> (Outcome, u8) {
  var last = u8(0)
  outcome = bridge.from_tunnel(1, packet, now, (_, bytes) => { last ^= bytes[bytes.size - 1] })
  (outcome, last)
}

fn main() -> u8 {
  players = Env.args().first()?.to_int() else 0
  if not 1 <= players < 1 << 23 {
    Log.line("usage: bench PLAYERS, from 1 to 8,388,607 in each home")
    return 2
  }

  now = Clock.monotonic()
  var one = new_bridge(1, 2, now), two = new_bridge(2, 1, now)
  announcements = broadcasts(players, n => game.announce(player(n).ip, "Rings of Saturn"))
  for frame in [announcements[0]] + announcements {
    _ = cross(edit one, edit two, 1, frame, now)
    _ = cross(edit two, edit one, 2, frame, now)
  }

  var loads = List<Traffic>()
  for (name, message) in [
    ("state of 29 B", game.message(:state, [u8(7); 24])),
    ("roster of 8", game.roster(3, List.filled_by(8, n => (alias(n % players).ip, "racer")))),
    ("state of 1,472 B", game.message(:state, [u8(7); 1467])),
  ] {
    heard =
      List.filled_by(players, n => frames.udp_frame(player(n), alias(n), game.udp_port, message))
    tunneled = heard.map(frame => cross(edit one, edit two, 1, frame, now))
    loads.push(Traffic { name, heard: timing.inputs(heard), tunneled: timing.inputs(tunneled) })
  }

  repeats = timing.inputs(announcements)

  // The timer tries every input, and a search from each player would take quadratic time.
  searches = timing.inputs(broadcasts(1, _ => game.search()))
  report = timing.run((edit bench) => {
    for load in loads {
      bench.time("{load.name}, out", load.heard, frame => hear(edit one, frame, now))
      bench.time("{load.name}, in", load.tunneled, packet => receive(edit two, packet, now))
    }

    bench.time("throttled repeat", repeats, frame => hear(edit one, frame, now))
    bench.time("search, {players} answers", searches, frame => hear(edit one, frame, now))
  })

  Console.print(report.text())
  0
}

fn broadcasts(players: Size, message: fn(Int) -> List<u8>) -> List<List<u8>> {
  List.filled_by(
    players,
    n => frames.udp_frame(player(n), frames.everyone, game.udp_port, message(n)),
  )
}
