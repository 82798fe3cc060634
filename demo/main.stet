// An evening of Comet Rally in three simulated homes. All three players are at 192.168.1.10, and a
// packet takes 80 ms between homes, which is longer than the game waits for a search's answers.

import lanbridge { Bridge, HomeId, Outcome, Route, Settings }
import ../frames { Ip, Station }
import ../game

const names: List<Text> = ["Ann", "Bo", "Cy"]
const ann: HomeId = 0
const bo: HomeId = 1
const cy: HomeId = 2

const pc: Station = Station { mac: 0x0010_5a00_000a, ip: Ip(0xc0a8_010a) }
const latency = 80ms

data Packet { due: MonotonicTime, from: HomeId, to: HomeId, bytes: List<u8> }

// The homes' networks, and the tunnels between them.
type Wires {
  start: MonotonicTime,
  now: MonotonicTime,
  in_flight: Deque<Packet> = Deque(),
  on_lan: List<List<u8>> = [],
  heard_from: List<List<Ip>> = [[], [], []],  // Whom each home's player has heard, in order.
}

fn Wires.say(self, line: Str) {
  Console.print("{(@now - @start).float_seconds().to_fixed(2).pad_start(5)}s  {line}")
}

fn Wires.send(edit self, home: HomeId, route: Route, bytes: [u8]) {
  match route {
    :home(to) => @in_flight.push_back(Packet { due: @now + latency, from: home, to, bytes })
    :lan => @on_lan.push(bytes)
  }
}

// A home's player reads the frames that its bridge has just made.
fn Wires.listen(edit self, home: HomeId) {
  for frame in replace(edit @on_lan, []) {
    :udp(datagram) = frames.parse(frame) else panic("nobody here asks for ARP")
    message = game.parse(datagram.payload) else panic("a bridge sends whole messages")
    @heard_from[home].push_unique(datagram.from.ip)
    named = message.addresses()
    naming = if named.is_empty() { "" } else { ", naming {named}" }
    @say("  {names[home]} gets {message.kind.name} from {datagram.from.ip}{naming}")
  }
}

type Evening { bridges: List<Bridge>, wires: Wires }

fn Evening.new(now: MonotonicTime) -> Evening {
  bridges = [ann, bo, cy].map(home => {
    settings = Settings {
      home,
      peers: [ann, bo, cy].filter(peer => peer != home),
      network: "192.168.1.0/24",
      first_alias: "192.168.1.200",
      last_alias: "192.168.1.250",
      run_id: u16(Random.below(1 << 16)),
    }

    Bridge(settings, now)
  })

  Evening { bridges, wires: Wires { start: now, now } }
}

// A home's player sends a message, and its bridge hears the frame.
fn Evening.play(edit self, home: HomeId, to: Ip, message: [u8]) -> Outcome {
  frame = frames.udp_frame(pc, Station { ..frames.everyone, ip: to }, game.udp_port, message)
  now = @wires.now
  outcome = @bridges[home].from_lan(frame, now, (route, bytes) => @wires.send(home, route, bytes))
  @wires.listen(home)
  outcome
}

fn Evening.wait(edit self, time: Duration) {
  end = @wires.now + time
  while @wires.in_flight.first() is some(next) and next.due <= end {
    packet = @wires.in_flight.pop_front() else panic("it was just there")
    @wires.now = packet.due
    _ = @bridges[packet.to].from_tunnel(packet.from, packet.bytes, packet.due, (route, bytes) => {
      @wires.send(packet.to, route, bytes)
    })

    @wires.listen(packet.to)
  }

  @wires.now = end
}

fn Evening.search(edit self, home: HomeId) {
  @wires.say("{names[home]} searches")
  if @play(home, frames.everyone.ip, game.search()) is :answered(0) { @wires.say("  no matches") }
}

fn main() {
  var evening = Evening(MonotonicTime.distant_past())  // README.md shows how to read a real clock.
  everyone = frames.everyone.ip

  evening.wires.say("Ann hosts a match at {pc.ip}, and announces it three times")
  for _ in 0..3 {
    _ = evening.play(ann, everyone, game.announce(pc.ip, "Rings of Saturn", lifetime_seconds: 9))
    evening.wait(1s)
  }

  for guest in [bo, cy] {
    evening.search(guest)
    host = evening.wires.heard_from[guest][0]
    evening.wires.say("{names[guest]} joins, also from {pc.ip}")
    _ = evening.play(guest, host, game.join(pc.ip, host, names[guest]))
    evening.wait(1s)
  }

  guests = copy evening.wires.heard_from[ann]
  evening.wires.say("Ann sends the roster: Ann, Bo, Cy")
  roster = game.roster(3, [(pc.ip, "Ann"), (guests[0], "Bo"), (guests[1], "Cy")])
  for guest in guests { _ = evening.play(ann, guest, roster) }
  evening.wait(1s)

  state = game.message(:state, [u8(0); 13])
  _ = evening.play(ann, guests[0], state)
  packet_size = evening.wires.in_flight[0].bytes.size
  evening.wires.say(
    "Ann races: a frame of {frames.payload_at + state.size} bytes crosses as {packet_size}"
  )
  evening.wait(1s)

  evening.wires.say("Cy goes back to the lobby, where the game chatters")
  var throttled = 0
  for _ in 0..40 {
    if evening.play(cy, everyone, game.presence(pc.ip, "Cy")) is :throttled { throttled += 1 }
    evening.wait(100ms)
  }

  evening.wires.say("{throttled} of Cy's 40 broadcasts stayed at home")
  evening.wires.say("Ann's last announcement has expired")
  evening.search(cy)
}
