# lanbridge
A Stet package that joins distant home networks into one apparent local network, for fans of *Comet Rally*, an invented, abandoned game that finds its matches by broadcasting and waits 50 ms for answers.

- **Aliases.** Each remote player appears at an address of their own, even if everyone is at 192.168.1.10. The addresses inside game messages are rewritten to match, and the bridge answers ARP for them.
- **Instant searches.** A search is answered at home, from announcements that haven't expired. Time in a tunnel counts against an announcement, and the homes' clocks needn't agree.
- **Less chatter.** Repeated broadcasts and floods are throttled.
- **Two-byte headers** stand for a frame's 42 between /24 networks, and at most 8 between larger ones. An announcement's header is 11 bytes, or at most 14.

`stet run demo/main.stet` plays an evening in three simulated homes, and is a good program to start from.

## Using it
Add it with `stet add PATH fans/lanbridge`. Each home runs one `Bridge`, which does no input or output. You pass it what arrives, and it calls back with what to send.

```stet
import fans/lanbridge { Bridge, HomeId, Settings }
import fans/lanbridge/frames { Ip, Station }
import fans/lanbridge/game

fn new_bridge(home: HomeId, peer: HomeId) -> Bridge {
  settings = Settings {
    home,
    peers: [peer],
    network: "192.168.1.0/24",
    first_alias: "192.168.1.200",  // No real machine may use .200 to .250.
    last_alias: "192.168.1.250",
    run_id: u16(Random.below(1 << 16)),
  }

  Bridge(settings, Clock.monotonic())
}

fn main() {
  var here = new_bridge(1, 2), there = new_bridge(2, 1)
  ann = Station { mac: 0x0010_5a00_000a, ip: Ip.parse("192.168.1.10") else panic("bad address") }
  frame = frames.udp_frame(ann, frames.everyone, game.udp_port, game.presence(ann.ip, "Ann"))

  var tunnel = List<List<u8>>()
  outcome = here.from_lan(frame, Clock.monotonic(), (route, bytes) => {
    if route is :home(2) { tunnel.push(bytes) }
  })

  Console.print("{outcome}")  // tunneled
  for packet in tunnel {
    _ = there.from_tunnel(1, packet, Clock.monotonic(), (route, bytes) => {
      if route is :lan and frames.parse(bytes) is :udp(datagram) {
        Console.print("Ann is at {datagram.from.ip}")  // 192.168.1.200
      }
    })
  }
}
```

- Either call can send to `:lan` or to a `:home`, so a real callback handles both, as the demo's does. The `Outcome` says what was done, or why the input was dropped.
- Homes that play together each need a tunnel to all the others. It may lose, repeat and reorder packets, but has to carry up to `max_packet_size` bytes intact and tell you which home sent them. The bridge neither encrypts nor authenticates, and a hostile peer could use up its aliases.
- To keep aliases through a restart, save `bridge.remote_players()` whenever it grows, and pass it back in `Settings`.

settings.stet has the other settings. The game's format is at the top of game.stet, and the tunnel's at the top of core/tunnel.stet.

## What's proved
- In a bridge's address book, a player's address never changes, no two players share one, and every alias is in the pool. A newcomer gets one if any is left. That each frame gets the right addresses from the book is only tested.
- Every frame that a bridge makes is marked as a bridge's, and a bridge that hears such a frame sends nothing. A packet from a tunnel causes no other packet but a clock reading for its sender. So a tunneled broadcast is never tunneled again.
- A stored announcement is never sent once its lifetime has passed, counting from its stamp. The formula for a stamp never runs ahead of a receiver's clock that's at most 0.1% slower than the sender's. That the right stamp and lifetime are stored, and that no announcement gets through unstamped, is only tested.
- Rewriting a message changes no byte outside its checksum and its declared address fields. Copying it into and out of frames and packets is only tested.
- No frame, packet or setting can make a bridge panic, short of running out of memory.

The rest is only tested: that messages do arrive and searches are answered, checksums, ARP and throttling. tests/rough_network.tests checks the rules from end to end, with loss, delay, duplicates, echoes and restarts.

## Speed
On one core, a small frame takes about 60 ns in either direction, a full-sized one 165 ns, and each answer to a search 25 ns. To measure that with 16 players in each home:

    stet build bench/main.stet -o tmp/bench && tmp/bench 16
