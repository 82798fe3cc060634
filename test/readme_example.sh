#!/bin/sh
# Callers copy the README's example, so this tests it. Only the paths in its imports are changed,
# since `stet add` would prove the whole package again.

set -eu
folder=tmp/readme_example
trap 'rm -rf $folder' EXIT
mkdir -p $folder

sed -n '/^```stet$/,/^```$/p' README.md \
  | sed '1d; $d; s|fans/lanbridge/|../../|; s|fans/lanbridge|lanbridge|' > $folder/main.stet

sed -n '/^```text$/,/^```$/p' README.md | sed '1d; $d' > $folder/printed.txt

cat > $folder/main.tests << 'END'
import system { FakeStdout }
import unix { FakeProcess }

with Process = FakeProcess.new(), Console = FakeStdout.new()

const printed: [u8] = embed "printed.txt"

test "the example prints what the README says" {
  expect main() == 0
  expect Console.out == printed
}

test "a match expires while the bridge's machine is asleep" {
  var bridges = Map<HomeId, Bridge>()
  bridges[1] = new_bridge(1, peer: 2)
  bridges[2] = new_bridge(2, peer: 1)
  player = Station { mac: 1, ip: Ip(0xc0a8_010a) }
  announcement = game.announce(player.ip, "Io", lifetime_seconds: 9)
  for _ in 0..2 { broadcast(edit bridges, 1, player, announcement) }

  for (sleep, matches) in [(8s, 1), (1s, 0)] {
    Process.time_asleep += sleep
    broadcast(edit bridges, 2, player, game.search())
    expect Console.out.ends_with("reports answered({matches})\n")
  }
}
END

stet test $folder/main.tests
