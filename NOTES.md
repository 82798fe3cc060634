# Notes

## Rules that always hold
1. A remote player has one alias in my home, and it never changes, through clashes, restarts and extensions of my pool, whoever joins or leaves. A start from a save that has a `layout` is refused if it would move a saved alias, or one that my players have in other homes.
2. No other player in my home has that address, and nobody is given one that my bridge has heard a real machine use since it started. No call takes the address of a player whom it has heard playing in that time.
3. A broadcast that came through a tunnel, even a withdrawal, never goes into one again.
4. I'm never shown a match whose announcement has expired, and my search is never answered with a withdrawal.
5. My messages arrive as I sent them, apart from their declared address fields and checksums.
6. My search is answered at once, with no wait for another home.
7. No frame or packet, however damaged, crashes my bridge.
8. No home can announce or withdraw another home's match, or hide it from me by having a wrong clock. Adding or removing one home never disturbs another's matches or messages.
9. Once I remove a home, nothing passes between us until I add it again, and even then I'm never shown its earlier announcements.
10. Whatever a home sends, it never takes more of my aliases than its share, through leaving, joining and restarts, however large my pool grows.

## Other rules

### Messages
- Only the game's unfragmented UDP crosses, and a message of an unknown kind crosses unchanged.
- Rule 5 is about the game's message. The Ethernet, IP and UDP headers are made afresh in each home, so their TTL, id, type of service and options don't cross.
- A message is dropped if it names an address that's neither 0.0.0.0, a possible local machine's nor an alias in use.

### Aliases
- Every remote player, whether speaking or only named, gets the lowest pool address that's neither an alias nor occupied, even if their own address clashes with nobody's.
- A message's sender is considered first, and then those it names, each once. The first who doesn't fit gives the outcome: `pool_full` if no address is left for them, and otherwise `over_share`. An impossible address is reported in its turn, and `outdated` only if everyone fits. An announcement that expired in the tunnel is `noted`, not dropped, so its newcomers do get aliases.
- An address in the pool, or a host address above it, is occupied once it's heard as the sender of an ARP request or reply, or the source of an IPv4 packet whose header is sound, even if the rest is damaged or missing. A frame doesn't count if a bridge's hardware address is its source or its ARP sender. A machine above the pool plays as usual.
- An occupied address below some alias has been passed over, and is never given out. A restart forgets the others, even if they made the pool full.
- A player has been heard playing once an undamaged game message has come from their address, as a broadcast or to an alias that's in use, even if it's a search, or is then throttled or dropped. Being named in a message doesn't count, and nor does a message to another local machine.

### Refusals
- A new last alias is refused if it isn't an IPv4 address, then if it isn't a host address of my network, then if it isn't above the present one, and then if it would cover a player who has been heard playing. The first of those is the reason given.
- A changed home id, network or first alias is reported before any other fault in the settings, unless its text can't be read.
- Saved charges are refused unless there's one for each saved player, and none is to this home. They aren't refused for being above the share.

### Matches
- An announcement crosses only as a broadcast. Each host has one match, which its newest announcement describes. One that names its sender's housemate, or 0.0.0.0, is its sender's match.
- One that names another home's host is refused before its stamp or its newcomers are considered, and gets no reply.
- Of two announcements within a few milliseconds, the one that ends sooner may win. So a match that's withdrawn and reopened at once can be hidden until its next repeat crosses.
- A withdrawal that's accepted is `delivered` from its host's alias, whether or not the match was listed. So is each copy that the tunnel repeats.
- If a host stops announcing, its match can vanish early: by the tunnel's delay, and by the time since its last announcement that wasn't throttled.

### Clocks
- After a bridge starts, the first announcement between it and each peer in its settings is spent on comparing clocks, and the host's next one gets through. None is spent once two homes have added each other, and those packets and their replies have arrived.
- The first announcement after a long silence may be spent too, since it loses a second of its life for each 17 minutes since its home last sent one.
- A clock reading from a peer is `noted`, whether or not it's believed.
- If a home's clock runs more than 0.1% faster than mine, some or all of its announcements are refused.

### Throttling
- Searches, messages for one player and a withdrawal that ends a match are never throttled. All unknown kinds count as one kind.
- A throttled or lost broadcast is never sent later. So the last of a burst of changes can be lost, and so can a chat line that's said twice within `repeat_interval`.
- A repeated announcement is held back for at most a third of its lifetime.
- After a home is added, each local machine's next broadcast of each kind isn't held back as a repeat. It goes to every peer, if the allowance lets it.

### Leaving and coming back
- ARP is still answered for a removed home's players, and other homes' messages may still name them.
- A message other than an announcement has no stamp, so one that's still in the tunnel when its home is added again is delivered.
- An announcement's stamp alone says whether it was made before its home was added again. So a home that forges a stamp for a time after its return is believed, as it would be if it announced the match afresh. So is a stamp from before my restart, about once in 65,536 restarts.
