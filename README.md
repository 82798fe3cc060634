# lanbridge
This Stet package joins distant home networks into one apparent local network. It's for fans of *Comet Rally*, an invented, abandoned game that only plays on a local network, where it finds matches by broadcasting and waits just 50 ms for answers.

- **Each remote player gets an address of their own,** called an *alias*, even if everyone is at 192.168.1.10. The bridge rewrites the addresses inside game messages to match, and answers ARP for them.
- **A search is answered at once,** from the announcements that hosts in other homes have sent, until those expire. Time in a tunnel counts against an announcement, and the homes' clocks needn't agree.
- **When a host closes a match, the other homes' games hear it.** The host's game says so by a *withdrawal*, which is an announcement with a lifetime of 0.
- **The tunnels carry little.** Repeated broadcasts and floods are throttled. Between /24 networks, a header of 2 bytes stands for a frame's 42, and between larger ones it takes at most 8. An announcement's header is 11 bytes, or at most 14.

To watch an evening in three simulated homes, run `stet run demo/main.stet`.

## Finding a match in another home
Add the package to your program with `stet add PATH fans/lanbridge`, where PATH is this folder. Each home runs one `Bridge`, which does no input or output. You pass it what arrives, and it calls back with what to send.

This program plays two homes at once, with a queue for their tunnel. Ann hosts a match in home 1, and a guest in home 2 finds it, although both of them are at 192.168.1.10.

```stet
import fans/lanbridge { Bridge, HomeId, Route, Settings }
import fans/lanbridge/frames { Ip, Station }
import fans/lanbridge/game
import unix { Process }

// Unlike `Clock.monotonic()`, this clock runs while the machine sleeps, so matches still expire.
fn now() -> MonotonicTime {
  MonotonicTime.distant_past() + 1us * (Process.read_clock(:since_boot) / 1000)
}

fn new_bridge(home: HomeId, peer: HomeId) -> Bridge {
  settings = Settings {
    home,
    peers: [peer],
    network: "192.168.1.0/24",
    first_alias: "192.168.1.200",  // No real machine should use .200 to .250.
    last_alias: "192.168.1.250",
    run_id: u16(Random.below(1 << 16)),  // Draw a new one for each start.
  }

  Bridge(settings, now())
}

data Packet { from: HomeId, to: HomeId, bytes: List<u8> }

// A real program would write a packet to its tunnel, and a frame to its home's network.
fn transmit(edit tunnel: Deque<Packet>, home: HomeId, route: Route, bytes: [u8]) {
  match route {
    :home(to) => tunnel.push_back(Packet { from: home, to, bytes })
    :lan => {
      if frames.parse(bytes) is :udp(datagram) {
        Console.print("  home {home} hears of a match at {datagram.from.ip}")
      }
    }
  }
}

// Gives a player's broadcast to their home's bridge, and then delivers what's in the tunnel.
fn broadcast(edit bridges: Map<HomeId, Bridge>, home: HomeId, player: Station, message: [u8]) {
  var tunnel = Deque<Packet>()
  frame = frames.udp_frame(player, frames.everyone, game.udp_port, message)
  outcome = bridges[home].from_lan(frame, now(), (route, bytes) => {
    transmit(edit tunnel, home, route, bytes)
  })

  Console.print("  bridge {home} reports {outcome}")
  while tunnel.pop_front() is some(packet) {
    _ = bridges[packet.to].from_tunnel(packet.from, packet.bytes, now(), (route, bytes) => {
      transmit(edit tunnel, packet.to, route, bytes)
    })
  }
}

fn main() {
  var bridges = Map<HomeId, Bridge>()
  bridges[1] = new_bridge(1, peer: 2)
  bridges[2] = new_bridge(2, peer: 1)

  address = Ip.parse("192.168.1.10") else panic("that's an address")
  ann = Station { mac: 0x0010_5a00_000a, ip: address }
  guest = Station { mac: 0x0010_5a00_000b, ip: address }

  // A host's game repeats its announcement each second.
  for _ in 0..2 {
    Console.print("Ann announces a match")
    broadcast(edit bridges, 1, ann, game.announce(ann.ip, "Rings of Saturn", lifetime_seconds: 9))
  }

  Console.print("The guest searches")
  broadcast(edit bridges, 2, guest, game.search())
}
```

It prints this:

```text
Ann announces a match
  bridge 1 reports dropped(unknown_clock)
Ann announces a match
  bridge 1 reports tunneled
  home 2 hears of a match at 192.168.1.200
The guest searches
  home 2 hears of a match at 192.168.1.200
  bridge 2 reports answered(1)
```

The bridges spend Ann's first announcement on comparing their clocks, so that they can tell when her match expires. The second one crosses, and Ann gets the alias 192.168.1.200 in home 2. The guest's own bridge then answers the search, without using the tunnel.

## Connecting real homes
Give each home a different id, and a tunnel to each of the others, which are its *peers*. A tunnel may lose, repeat and reorder packets, but it has to carry up to `max_packet_size` bytes intact, and tell you which home sent them.

Pass each packet from a tunnel to `from_tunnel`, and each frame from the home's network to `from_lan`. Either call can send to `:lan` or to a `:home`, so your callback has to handle both. The `Outcome` says what was done, or why the input was dropped.

settings.stet describes every setting. The game's format is at the top of game.stet, and the tunnel's is at the top of core/tunnel.stet.

## Choosing the pool of aliases
The *pool* is the range from `first_alias` to `last_alias`. Keep it out of the range that your router hands out, since a real machine in the pool can't play until it moves.

Give `from_lan` all the frames that you hear, and not only the game's. That's how a bridge finds real machines in its pool or above it, and *passes over* their addresses when it gives out aliases. A frame from a machine in the pool is `dropped(sender_in_pool(address))`, so that you can warn the user. The exception is an ARP request for an alias, which is answered as usual.

## Adding and removing homes
`bridge.add_peer(home, now, send)` lets a home join while you play, and sends it two packets to compare clocks. That home has to add yours too.

`bridge.remove_peer(home)` sends a home away. It sends nothing, not even a withdrawal, but no search finds that home's matches any more, and its packets are dropped. Its players keep their aliases.

`bridge.peers()` lists the peers in the order they were added. Adding your own home or a peer, or removing a home that isn't one, fails with a `BadPeer`, and changes and sends nothing.

## Inviting a stranger
Set `share` in `Settings` first, or one hostile packet could use up your pool. The share is the most aliases that any one home can be charged for, and with 0 nobody new gets in.

Each alias is charged for good to the home whose packet brought the player in, wherever that player lives, and `bridge.charge_of(home)` counts them. A message that needs more is `dropped(over_share(player))` and takes none, while the home's other messages still arrive.

## Extending a full pool
Aliases are never given back, and a machine whose address changes takes another, so a pool fills up in time. Any message that's from a new player, or names one, is then `dropped(pool_full(player))`.

`bridge.extend_pool("192.168.1.254")` gives the pool a new last alias, and sends nothing. The other homes needn't do anything, and a player who was dropped is considered afresh at their next message. Extend only over addresses that no real machine uses. **Then put the new last alias in `Settings` for the next start.** It isn't part of a save, and a start with the old one is refused if the saved players don't fit.

An extension that's refused fails with a `BadLastAlias`, and changes nothing. That happens in two ways:

- The text isn't a host address of your network that's above the present last alias.
- The pool would cover somebody who has been heard playing since the bridge started. `covers_a_player(address)` names the lowest, so extend to just below that address, if that leaves room. Otherwise move that machine outside the range that you want, and restart from your save with the new last alias, since a running bridge never forgets a player.

## Saving and restarting
A *save* keeps aliases and charges through a restart. It's these four values, which you store together and pass back in the fields of `Settings` that have the same names:

- `bridge.remote_players()`
- `bridge.passed_over()`
- `bridge.charged_to()`
- `bridge.layout()`

Save as soon as the bridge has started, and again whenever a call makes `remote_players()` grow, before you send that call's frames.

After a restart the peers are those in `Settings`. So store `bridge.peers()` too after each change, or a home that you removed will be back.

A start from a save is refused if the home id, the network's first address or the first alias has changed, since that would swap players here or in other homes. The `BadSettings` gives the first of those that differs, and its saved value. A start is also refused, as `changed_aliases`, if the saved players or passed-over addresses aren't those that gave the saved aliases. The other settings may change. So may the network's size, though a player who's left outside a smaller network is cut off.

## Changing your network or your first alias
If your network's first address has to change, join as a new home:

1. Close the games in your home.
2. Start with no save, and with a home id that your group has never used.
3. Have the other homes remove your old id and add the new one. Your players get new aliases there, and their old ones stay taken.

To change only the first alias, close your games, and start with no save and the same id. Either way, your guests get new aliases, and every home's charge starts again at 0.

## Upgrading from an old save or an old bridge
**An old save is one that has no `layout`.** It still gives the same aliases, but the start can't be checked, so keep the home id, the network's first address and the first alias as they were. If it has no `charged_to` either, each player is charged to their own home, so a home that named other homes' players gets that part of its share back. Save all four values from then on.

**An old bridge is one that asks for your clock with a packet of just two zero bytes,** and sends its own in 10 bytes, where this one takes 10 and 21. Each kind drops the other's clock packets as `damaged`. So chat and races cross between them, but no match is ever listed. Update all your homes together.

## Limits
These limits are about whom you can trust:

- **The bridge neither encrypts nor authenticates.** That's up to your tunnel.
- **What a peer sends isn't throttled on arrival.** Only the sender's bridge throttles, so a hostile peer can flood your network, whatever its share.

These are about which matches a player sees:

- **A game's own list can outlast the bridge's.** A game keeps a match until it hears a withdrawal or the lifetime passes, even if you've removed that home. The bridge never rewrites a lifetime, however little of it is left.
- **A lost withdrawal leaves its match listed** until the last announcement expires, since it isn't sent again. That happens after the host's bridge restarts, if the withdrawal is the announcement that's spent on comparing clocks.
- **An announcement that shortens a lifetime can be throttled,** unless it withdraws the match. Other homes then list the match for its earlier, longer lifetime.
- **A short-lived match flickers over a very slow tunnel.** At 600 ms each way, some searches miss a match whose lifetime is 2 or 3 seconds.
- **A late clock reading can cost an announcement.** Once two homes have compared clocks afresh, an earlier reading costs nothing, however late or often it comes, unless the bridge can't know it to be old. A *run* of a bridge lasts from one start to the next, and a bridge can't know if it has believed nothing yet from the run that sent the reading. That's so after its own restart, or if all of that run's readings were held up. Nor can it know if two runs' random ids clash. Such a reading costs the announcements that are sent until the reply to one of them comes back, which is usually just one.
- **Two quick restarts can cost one more announcement.** That happens if a bridge restarts twice before its first reply has crossed the tunnel.

These are about your own network:

- **A machine that has been silent can't be passed over.** If its address is an alias by the time it's heard, the player keeps it, and the bridge goes on answering ARP for it.
- **A start with no save, or with an old one, can't be checked.** It's accepted even if it swaps players.
- **Behind a repeater that rewrites hardware addresses, a second bridge can tunnel a broadcast again.** A bridge knows another's frames only by their hardware address, so one with a different pool takes the alias for a local player. A lone bridge makes no echo there, but wrongly reports such a frame as `sender_in_pool`.
- **Frames with an 802.1Q tag are `ignored`,** even if the tag only gives a priority. A machine that tags its frames can't play, and the bridge doesn't learn that its address is in use.

## What's proved
`stet prove` shows that these rules hold for any frame or packet, so long as each tunnel delivers its packets intact, from the home that it says.

- **Aliases.** No call changes an alias, and no two players share an address. Every alias is in the pool, and no local player is. No call takes the address of a local player whom the bridge has heard playing. Any other local machine keeps its address unless the pool is extended over it.
- **Restarts.** A start with a saved `layout` is refused unless every saved guest keeps their alias, and each of your players is the same player to other homes. That's checked on every such start. A restart from all that you saved keeps every alias and every charge, and so does one without `layout`, if the home and the first alias are the same. The last alias and the share may differ. That the restart is accepted, which reason a refusal gives, and that it's enough to save when the list of players grows, are only tested.
- **Shares.** A message that's dropped takes no alias. Any other takes one for each newcomer who speaks or is named in it, and they're all charged to the home that sent it. No call lowers a home's charge, or raises it above the share. A message that would otherwise be accepted is refused as `pool_full` or `over_share` exactly when a newcomer doesn't fit, and names the first. Which fault is reported when there are several is only tested.
- **Extending the pool.** A new last alias is accepted exactly when it's a host address of the network that's above the present one, and covers nobody who has been heard playing. A refusal gives its reason, with the lowest such player, and changes nothing. Otherwise only the pool's end moves, and each added address can be given out unless a real machine has been heard there. Aliases, charges, the share, peers, matches, clocks and throttling stay as they were.
- **Joining and leaving.** Adding a home sends it a clock reading and a request for its own, and nothing else. Removing one forgets its matches, and only peers' matches are ever stored. Neither changes an alias or a charge, or disturbs another home's announcements. Once a home is added, its earlier announcements are never advertised, on the terms under Expiry. That they're reported as `unknown_clock` is only tested.
- **Real machines.** Nobody is given an address at which the bridge has heard a real machine since it started, even before the pool reached that far, or that it passed over before a restart. No other pool address is skipped. If that machine is in the pool, its frame is reported as `sender_in_pool`, unless it's an ARP request for an alias. That no other frame is so reported is only tested.
- **Messages arrive as they were sent.** A delivered message has its sender's size and bytes, apart from its CRC, which is right, and its declared addresses. Each of those, and the frame's source and destination, names the player that the sender meant. The frame goes to the machine that the bridge last heard playing at that address, or to all if there's none yet.
- **Messages do arrive.** An undamaged message goes once to each peer that it's for, unless it's a search or a broadcast that's throttled. It's delivered there once, if its newcomers fit. In both homes, everyone that it names has to be a possible player, which a machine in the pool isn't.
- **Announcements.** One that's broadcast crosses in the same way, but only to peers whose clocks are known. It carries a *stamp*, which is the time at which it was made, by the receiver's clock. If it names no other home's host, the receiver accepts the stamp, the newcomers fit and no newer announcement has come, it's stored, and broadcast once unless it has expired. No other home can make a stamp be refused.
- **Withdrawals.** One that's stored is broadcast once, with its lifetime still 0, however late it comes. One that's outdated, or whose stamp is refused, makes no frame and doesn't end the match. None ever answers a search.
- **Hosts.** No home can announce or withdraw another home's match. Each announcement or withdrawal that a bridge broadcasts or stores names a host in the home that sent it, or 0.0.0.0. An undamaged one from a peer that names a host elsewhere is `dropped(misrouted)`, makes no frame, takes no alias and changes no match.
- **Searches.** A search is answered in the same call, with one frame for each stored match that it asks for and that hasn't expired.
- **Expiry.** The bridge never advertises a match once the lifetime in its announcement has passed, counting from when the host's bridge heard it. A game's own list can keep it for up to one more lifetime. The rule holds however late or often packets arrive, given that:
  - the host's home doesn't forge its stamps;
  - the receiver's clock is at most 0.1% slower than the sender's, so it has to run while its machine sleeps, as the example's does;
  - `now` is read after the frame or packet has arrived. If callers bring times out of order, the latest one so far counts;
  - the receiver hasn't restarted since the clocks were compared. That a fresh `run_id` refuses older stamps is only tested, and about one restart in 65,536 accepts them by chance.
- **No echoes.** Every frame that a bridge makes is marked as a bridge's by its hardware address, and a bridge that hears such a frame sends nothing. A packet from a tunnel causes no other packet but a clock reading for its sender. So a tunneled broadcast is never tunneled again, unless something on the network rewrites that mark.
- **ARP.** A request is answered only if it's for an alias that's in use.
- **Strangers.** Nothing is sent to a home that isn't a peer, such as one that's been removed, and a packet from one changes nothing.
- **No crashes.** No frame, packet or setting can make a bridge panic, short of running out of memory.

The claims are under `Bridge` in lanbridge.stet, and at the top of each of its public methods, in words that the files in rules/ define. They see what goes through `send_frame` and `send_packet`, and test/send_calls.sh checks that nothing else calls `send`.

## What's only tested
`stet test --scripts` runs the tests. Several of the rules above lean on these, which aren't proved:

- **Comparing clocks.** It isn't proved that a bridge learns its peers' clocks, or that an honest stamp is accepted. So it's only tested that matches and withdrawals reach other homes at all, and that a match stays listed for nearly all of its lifetime. That a late or repeated reading costs no announcement, and the limit on that, are tested on drawn evenings in tests/readings.tests.
- **Throttling.** Which broadcasts are held back is tested against a plain model. That includes letting a withdrawal through, and repeats after a home joins.
- **Frames and packets.** Tests cover the IP and UDP checksums, both read and written, that a good frame is recognized as UDP, that ARP is answered at all, and the tunnel's exact bytes.
- **Addresses in text.** Tests cover which addresses the text in `Settings` and `extend_pool` stands for.

tests/rough_network.tests checks the rules from end to end, with loss, delay, duplicates, echoes, restarts and homes that leave and come back. tests/limits.tests shows several of the limits.

## Speed
On one core, a small frame takes about 60 ns in either direction, a full-sized one 165 ns, and each answer to a search 25 ns. A frame from a machine above the pool takes about 7 ns more, since its address has to be remembered. To measure the others with 16 players in each home:

    stet build bench/main.stet -o tmp/bench && tmp/bench 16
