#!/bin/sh
# Callers copy the README's example, so this tests it. Only the paths in its imports are changed,
# since `stet add` would prove the whole package again.

set -eu
folder=tmp/readme_example
trap 'rm -rf $folder' EXIT
mkdir -p $folder

sed -n '/^```stet$/,/^```$/p' README.md \
  | sed '1d; $d; s|fans/lanbridge/|../../|; s|fans/lanbridge|lanbridge|' > $folder/main.stet

cat > $folder/main.tests << 'END'
import lanbridge { Outcome }
import system { FakeStdout }
import unix { FakeProcess }

with Process = FakeProcess.new(), Console = FakeStdout.new()

test "the example prints what its comments say" {
  expect main() == 0
  expect Console.out.utf8_lossy() == "tunneled\nAnn is at 192.168.1.200\n"
}

// Broadcasts a message in home 1, and passes any packet to home 2 and its reply back.
fn say(edit here: Bridge, edit there: Bridge, message: [u8]) -> Outcome {
  player = Station { mac: 1, ip: Ip(0xc0a8_010a) }
  frame = frames.udp_frame(player, frames.everyone, game.udp_port, message)
  var packet = List<u8>(), reply = List<u8>()
  outcome = here.from_lan(frame, now(), (_, bytes) => packet.extend(bytes))
  _ = there.from_tunnel(1, packet, now(), (route, bytes) => {
    if route is :home(_) { reply.extend(bytes) }
  })

  _ = here.from_tunnel(2, reply, now(), (_, _) => {})
  outcome
}

fn search(edit bridge: Bridge) -> Outcome {
  player = Station { mac: 2, ip: Ip(0xc0a8_0105) }
  frame = frames.udp_frame(player, frames.everyone, game.udp_port, game.search())
  bridge.from_lan(frame, now(), (_, _) => {})
}

test "a match expires while the bridge's machine is asleep" {
  var here = new_bridge(1, 2), there = new_bridge(2, 1)
  announcement = game.announce(Ip(0xc0a8_010a), "Io", lifetime_seconds: 9)
  for _ in 0..2 { _ = say(edit here, edit there, announcement) }

  Process.time_asleep += 8s
  expect search(edit there) == :answered(1)
  Process.time_asleep += 1s
  expect search(edit there) == :answered(0)
}
END

stet test $folder/main.tests
