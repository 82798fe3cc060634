# Notes

## Rules that always hold
1. A remote player has one alias in my home, and it never changes, through clashes and restarts, whoever joins or leaves. Extending my pool never moves it, even after a restart with the new setting.
2. No other player in my home has that address, and nobody is given one that my bridge has heard a real machine use since it started.
3. A broadcast that came through a tunnel, even a withdrawal, never goes into one again.
4. I'm never shown a match whose announcement has expired, and my search is never answered with a withdrawal.
5. My messages arrive as I sent them, apart from their declared address fields and checksums.
6. My search is answered at once, with no wait for another home.
7. No frame or packet, however damaged, crashes my bridge.
8. One home's wrong clock never hides another home's matches from me.
9. Once I remove a home, nothing passes between us until I add it again, and even then I'm never shown its earlier announcements.
10. Whatever a home sends, it never takes more of my aliases than its share, through leaving, joining and restarts, however large my pool grows.
11. Adding or removing one home never disturbs another's matches or messages.
12. A start from a save that has a `layout` moves no saved alias, and none that my players have in other homes, or else it's refused.
13. No call takes the address of a player whom my bridge has heard playing since it started.
14. No home can announce or withdraw another home's match.

## Other rules
- Every remote player gets an alias, even one whose address clashes with nobody's.
- Rule 5 is about the game's message. The Ethernet, IP and UDP headers are made afresh in each home, so their TTL, id, type of service and options don't cross.
- A newcomer, whether speaking or only named, gets the lowest pool address that's neither an alias nor occupied.
- An address in the pool, or a host address above it, is occupied once it's heard as the sender of an ARP request or reply, or the source of an IPv4 packet whose header is sound, even if the rest is damaged or missing. A frame doesn't count if a bridge's hardware address is its source or its ARP sender. A machine above the pool plays as usual.
- An occupied address below some alias has been passed over, and is never given out. A restart forgets the others, even if they made the pool full.
- An alias is never given back, and a player is a home and an address, so one whose address changes takes another. A pool can fill over months, or, if no share is set, from one hostile packet. Once it's full, any message that's from a new player, or names one, is dropped, until the pool is extended.
- A new last alias is refused if it isn't an IPv4 address, then if it isn't a host address of my network, then if it isn't above the present one, and then if it would cover a player who has been heard playing. The first of those is the reason given.
- A player has been heard playing once an undamaged game message has come from their address, as a broadcast or to an alias that's in use, even if it's a search, or is then throttled or dropped. Being named in a message doesn't count, and nor does a message to another local machine.
- A message gets all the aliases that it needs, or none, and one that's dropped for any reason takes none. An announcement that expired in the tunnel is `noted`, not dropped, so it does take them.
- A message's sender is considered first, and then those it names, each once. The first who doesn't fit gives the outcome: `pool_full` if no address is left for them, and otherwise `over_share`. An impossible address is reported in its turn, and `outdated` only if everyone fits.
- Each alias is charged for good to the home whose packet brought the player in, wherever that player lives. If a restart lowers the share below a home's charge, everyone keeps their alias.
- Saved charges are refused unless there's one for each saved player, and none is to this home. If none were saved, each player is charged to their own home.
- A changed home id, network or first alias is reported before any other fault in the settings, unless its text can't be read.
- A message is dropped if it names an address that's neither 0.0.0.0, a possible local machine's nor an alias in use.
- Only the game's unfragmented UDP crosses. A message of an unknown kind crosses unchanged.
- A search never crosses, and an announcement crosses only as a broadcast. Each host has one match, which its newest announcement describes.
- An announcement or a withdrawal whose host lives outside the home that sent it is `dropped(misrouted)` where it arrives, before its stamp or its newcomers are considered, and gets no reply. One that names its sender's housemate, or 0.0.0.0, is its sender's match.
- An announcement's lifetime starts when its host's own bridge hears it.
- An announcement's header gets no more bytes, for a counter or a wider `run_id`. Of two announcements within a few milliseconds, the one that ends sooner may win. So a match that's withdrawn and reopened at once can be hidden until its next repeat crosses.
- After a bridge starts, the first announcement between it and each peer in its settings is spent on comparing clocks, and the host's next one gets through. So may the first after a long silence, which loses a second of its life for each 17 minutes since its home last sent one.
- Once clocks have been compared afresh, an earlier reading costs no announcement, within the limit that README.md gives. It's `noted`, whether or not it's believed.
- If a bridge restarts twice before its first reply has crossed the tunnel, one more announcement may be spent on comparing clocks.
- If a home's clock runs more than 0.1% faster than mine, some or all of its announcements are refused.
- Each withdrawal that's accepted is broadcast once from its host's alias, as `delivered`, however late it is and whether or not the match was listed. So is each copy that the tunnel repeats. One that's `outdated` or can't be dated isn't.
- A withdrawal that ends a match is never throttled. If it's lost, or spent on comparing clocks, the match is shown until its last announcement expires.
- If a host stops announcing, its match can vanish early: by the tunnel's delay, and by the time since its last announcement that wasn't throttled.
- Searches, and messages for one player, are never throttled. All unknown kinds count as one kind.
- A throttled or lost broadcast is never sent later. So the last of a burst of changes can be lost, and so can a chat line that's said twice within `repeat_interval`.
- A repeated announcement is held back for at most a third of its lifetime.
- Frames for a local address go to the machine that last sent a game message from it, as a broadcast or to an alias. Until one has, they go to the Ethernet broadcast address.
- A packet from a home that isn't a peer is dropped, whatever it holds, and nothing is sent to such a home.
- Adding a home sends it a reading of my clock and a request for its own, and nothing else. Once two homes have added each other and those packets and their replies have arrived, no announcement is spent on comparing clocks.
- After a home is added, each local machine's next broadcast of each kind isn't held back as a repeat. It goes to every peer, if the allowance lets it.
- A removed home's players keep their aliases. ARP for them is still answered, and other homes' messages may still name them.
- Once a home is added again, its earlier announcements are `dropped(unknown_clock)`. Its other messages have no stamp, so one that's still in the tunnel by then is delivered.
- An announcement's stamp alone says whether it was made before its home was added again. That has two limits. A home that forges a stamp for a time after its return is believed, as it would be if it announced the match afresh. So is a stamp from before my restart, about once in 65,536 restarts.
