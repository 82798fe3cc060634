#!/bin/sh
# The claims on what a bridge sends are about calls of send_frame and send_packet. The prover can't
# see a call of the `send` callback that goes round those, so this makes sure that there's none.

expected='fn send_frame(frame: [u8], send: fn(Route, [u8])) { send(:lan, frame) }
fn send_packet(home: HomeId, packet: [u8], send: fn(Route, [u8])) { send(:home(home), packet) }'

# This covers the top and each folder in it, apart from the programs that call the package.
sources=$(ls ./*.stet ./*/*.stet | grep -vE '^\./(bench|demo|tmp)/')
found=$(grep -hE '(^|[^A-Za-z0-9_])send\(' $sources)
if [ "$found" != "$expected" ]; then
  printf 'Only send_frame and send_packet may call send, but these lines do:\n%s\n' "$found" >&2
  exit 1
fi
