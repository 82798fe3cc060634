# Reviews

## 2027-01-08, at 0d0a6c4
I read the code and its claims, and tried the package through tests and a caller that aren't committed:
- clock readings that come late or twice, across a removal, a return and either bridge's restart;
- extending the pool with 18 odd texts, over a local player, and before a restart, and 8 odd networks in the settings;
- shares when one home names another's players, floods with times out of order, and tunnels of 20 to 600 ms each way;
- state messages of every size from a /8 to a /16, against a plain IP and UDP checksum;
- a million announcing players, with 10,000 extensions and 1,000 real machines in the pool. Admitting them took 0.3 s, a search 15 ms and a restart 0.1 s, and no alias moved.

I found one bug.

### Bug: a late clock reading loses a withdrawal, after the clocks have been compared
**Input.** Homes 1 and 2 are peers, as in `Homes.pair()`, and have compared clocks. Ann is .10 in home 1, and I'm in home 2. No packet is lost, and all but one arrive at once.
1. At 1 s Ann announces a lifetime of 60. My bridge replies with a clock reading, which is held up in the tunnel.
2. At 2 s the homes remove each other. At 3 s they add each other, and those packets and their replies arrive.
3. At 4 s Ann announces a lifetime of 60, which is `delivered`.
4. At 4.5 s the reading from 1 s reaches home 1, and is `noted`.
5. At 6 s Ann withdraws the match.

**The right answer.** The withdrawal is `delivered`, and my search at 7 s is `answered(0)`, as happens without step 4. README.md lets a tunnel repeat and reorder packets, and NOTES.md says: "Once two homes have added each other and those packets and their replies have arrived, no announcement is spent on comparing clocks."

**What it did.** The withdrawal is `dropped(unknown_clock)`, and makes no frame. My search is `answered(1)` with the closed match until 64 s.

It's the same if the reading arrives on time and step 4 is a second copy of it. An ordinary announcement at 6 s is dropped too. So is either one if, in step 2, my bridge restarts with a new `run_id` and Ann's announcement at 3 s is spent on comparing clocks.

### Gaps for the owner to decide
These follow README.md and NOTES.md, but could hurt a player. I saw each one.
1. **Extending over one of my own players** is NOTES.md's open question, and it reaches further than that player. With the pool .100 to .101 and a player at .102, extending to .110 succeeds with no warning. Ann's roster that seats him is then dropped for my whole home, and his withdrawal never crosses, so his match stays listed. If I restart before he's heard again, and before any higher alias is given out, a guest gets .102 for good, and my bridge answers ARP for it.
2. **A closed match can be offered for over eight minutes.** Ann announces a lifetime of 255, her bridge restarts, and she withdraws. The withdrawal is spent on comparing clocks, and isn't sent again. My search 254 s after her announcement is still answered, with a lifetime of 255 for my game's own list. If a reading from before her last announcement reaches her restarted bridge first, the withdrawal does cross, but is dropped as `outdated` although nothing newer exists.
3. **A stranger can use up a friend's share.** My share is 4, and my only peer is Ann's home. Ann has also invited home 3, and her roster seats her and three of its players. All four are charged to her home, so her housemate Bob is `over_share` for good, unless I restart with a larger share.
4. **One home can send a withdrawal that names another home's host.** Home 3's withdrawal with Ann in its HOST field is broadcast here, from the sender's own alias. My bridge still lists Ann's match, but a game that goes by that field would drop it until it next hears of it.
5. **A short-lived match flickers over a slow tunnel, with no loss.** At 600 ms each way, 20% of searches miss a match with a lifetime of 2. With a lifetime of 3, 10% do if the host announces every 999 ms, and none if it's every 1,000. None missed at 300 ms, or with a lifetime of 4 or more.
