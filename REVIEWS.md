# Reviews

## 2027-01-08, at 0d0a6c4
I read the code and its claims, and tried the package through tests and a caller that aren't committed:
- clock readings that come late or twice, across a removal, a return and either bridge's restart;
- extending the pool with 18 odd texts, over a local player, and before a restart, and 8 odd networks in the settings;
- shares when one home names another's players, floods with times out of order, and tunnels of 20 to 600 ms each way;
- state messages of every size from a /8 to a /16, against a plain IP and UDP checksum;
- a million announcing players, with 10,000 extensions and 1,000 real machines in the pool. Admitting them took 0.3 s, a search 15 ms and a restart 0.1 s, and no alias moved.

I found one bug.

### Bug: a late clock reading loses a withdrawal, after the clocks have been compared
**Input.** Homes 1 and 2 are peers, as in `Homes.pair()`, and have compared clocks. Ann is .10 in home 1, and I'm in home 2. No packet is lost, and all but one arrive at once.
1. At 1 s Ann announces a lifetime of 60. My bridge replies with a clock reading, which is held up in the tunnel.
2. At 2 s the homes remove each other. At 3 s they add each other, and those packets and their replies arrive.
3. At 4 s Ann announces a lifetime of 60, which is `delivered`.
4. At 4.5 s the reading from 1 s reaches home 1, and is `noted`.
5. At 6 s Ann withdraws the match.

**The right answer.** The withdrawal is `delivered`, and my search at 7 s is `answered(0)`, as happens without step 4. README.md lets a tunnel repeat and reorder packets, and NOTES.md says: "Once two homes have added each other and those packets and their replies have arrived, no announcement is spent on comparing clocks."

**What it did.** The withdrawal is `dropped(unknown_clock)`, and makes no frame. My search is `answered(1)` with the closed match until 64 s.

It's the same if the reading arrives on time and step 4 is a second copy of it. An ordinary announcement at 6 s is dropped too. So is either one if, in step 2, my bridge restarts with a new `run_id` and Ann's announcement at 3 s is spent on comparing clocks.

### Gaps for the owner to decide
These follow README.md and NOTES.md, but could hurt a player. I saw each one.
1. **Extending over one of my own players** is NOTES.md's open question, and it reaches further than that player. With the pool .100 to .101 and a player at .102, extending to .110 succeeds with no warning. Ann's roster that seats him is then dropped for my whole home, and his withdrawal never crosses, so his match stays listed. If I restart before he's heard again, and before any higher alias is given out, a guest gets .102 for good, and my bridge answers ARP for it.
2. **A closed match can be offered for over eight minutes.** Ann announces a lifetime of 255, her bridge restarts, and she withdraws. The withdrawal is spent on comparing clocks, and isn't sent again. My search 254 s after her announcement is still answered, with a lifetime of 255 for my game's own list. If a reading from before her last announcement reaches her restarted bridge first, the withdrawal does cross, but is dropped as `outdated` although nothing newer exists.
3. **A stranger can use up a friend's share.** My share is 4, and my only peer is Ann's home. Ann has also invited home 3, and her roster seats her and three of its players. All four are charged to her home, so her housemate Bob is `over_share` for good, unless I restart with a larger share.
4. **One home can send a withdrawal that names another home's host.** Home 3's withdrawal with Ann in its HOST field is broadcast here, from the sender's own alias. My bridge still lists Ann's match, but a game that goes by that field would drop it until it next hears of it.
5. **A short-lived match flickers over a slow tunnel, with no loss.** At 600 ms each way, 20% of searches miss a match with a lifetime of 2. With a lifetime of 3, 10% do if the host announces every 999 ms, and none if it's every 1,000. None missed at 300 ms, or with a lifetime of 4 or more.

## 2027-01-08, at 302c760
This review looked where the one above didn't. I used tests, and a separate program that adds the package and restarts from a saved file. None of them is committed. I tried:
- restarts with a changed network or first alias, or with part of the save missing;
- clocks from 3% slow to 8.3% fast, clocks that tick as seldom as once a second, and tunnels that lose 1% or 5% of packets;
- 300 runs of three homes with restarts, removals and returns, hours of silence, clocks within 0.1% of each other, and tunnels that delay packets but keep their order. Each time that things calmed down, every match was listed within 6 s and stayed listed, and every withdrawal ended its match;
- allowances of 1 to 65,535 broadcasts a second, and bursts of changes;
- a flood from a peer, ARP probes, tagged frames, and a repeater that changes hardware addresses.

I found one bug.

### Bug: when a home changes the size of its network, its players' aliases change, and the old ones stand for other machines
**Input.** Homes 1 and 2 are peers on 192.168.1.0/24, with the pools .200 to .250, as in `Homes.pair()`. Ann is 192.168.1.10 in home 1, and I'm .5 in home 2. Packets arrive at once.
1. Ann's presence reaches me from .200.
2. Her home widens its network to make room for more machines. Its bridge restarts from all that it saved, with `network: "192.168.0.0/23"`. Its home id and pool are the same, and Ann is still 192.168.1.10. My bridge keeps running.
3. Ann sends her presence again.
4. I send a chat line to .200.
5. Bob, who is new in her home at 192.168.0.10, sends his presence.

**The right answer.** Ann's presence arrives from .200, my line reaches her, and Bob gets .201. SPEC.md gives every remote player "one stable alias". NOTES.md says that it "never changes, through clashes and restarts", and that "a player is a home and an address", and Ann has changed neither. Nothing says that a home's `network` has to stay the same, and the restart is accepted.

**What it did.** Ann's presence arrives from .201. My line is `delivered` to 192.168.0.10, and Bob's presence arrives from .200, so he has her alias and gets what's meant for her. No outcome warns of it. Ann is also charged for twice: if my share is 1, step 3 is `dropped(over_share(…))`, while Bob gets in.

Narrowing 192.168.0.0/16 to 192.168.1.0/24 moves her to .201 too, and then my line to .200 is `dropped(unknown_player(…))` in her home.

### More gaps for the owner to decide
These follow README.md and NOTES.md, or lie outside what they promise, but could hurt a player. I saw each one.
1. **A restart with a lower first alias is accepted, and moves every alias.** That's the obvious thing to try once a pool has reached .254. With Ann at .200 and Bob at .201, a restart from the save with .199 as the first alias puts Ann at .199 and Bob at .200, and my line for Ann goes to Bob. README.md names this only as a condition of a proof. A save that lacks `passed_over` is accepted too: Ann got the television's address, and Bob got hers.
2. **A stranger can flood my network, whatever my share.** Only the sender's bridge throttles. With a share of 1, all 100,000 copies of a chat line that a peer sent in one instant were broadcast in my home.
3. **A clock that's too fast loses withdrawals, even while its matches stay listed.** I opened and withdrew 100 matches at each setting. At 0.2% fast, 45 withdrawals were refused with an instant tunnel, and 3 at 40 ms each way. At 8.3% and 40 ms, all 100 were. At 3% and 10 ms, no match was ever found. The host's bridge reports `tunneled` throughout. Clocks that keep good time but tick only every 4 ms or more also had a few announcements refused.
4. **An announcement that shortens a match's life can be throttled.** Ann, with a lifetime of 255, changes her title 12 times at once, announces a lifetime of 1 and stops. That last one is `throttled`, and my search 250 s later still finds the match.
5. **A second bridge behind a repeater tunnels a broadcast again.** If a repeater puts its own hardware address on a frame that one bridge has delivered, a bridge on that network with another pool takes the alias for a local player. With just one bridge there's no echo, but the frame is reported as `sender_in_pool`, which is a false warning.
6. **A frame with an 802.1Q priority tag is `ignored`,** so a machine that tags its frames can't play, and the caller isn't told why.
