# Notes

## Rules that must always hold
1. Every hop of my lookup gets strictly closer to the key going clockwise, even across zero, so it
   never passes the key or goes round in circles.
2. Once the ring is correct, my lookup names the first live node at or after the key.
3. A node never drops its last successor for an unverified one. A peer is verified when it has
   itself just answered a probe from this node. Being on a neighbor's list isn't enough.
4. Left in peace after joins, leaves and crashes, the nodes repair their successor lists and
   shortcuts. Each ends up in the same ring as its contact, and as the last 4 of its successors that
   fell silent, if they're in one. So all end up in one ring, unless a joiner's contact is in none,
   or nobody remembers a live node across a split. Even then each ring is repaired, and the fault is
   flagged.
5. A ring with a gap or a split is never called correct, and a correct one is never flagged. A node
   that may still drop its right successor, for what has already happened, is a gap. So once the ring
   is called correct, with no loss, no cut and every delay under 600ms, each later lookup is right and
   each later check says correct, until a node starts, joins, leaves or crashes or I change the
   network. A leave that fails doesn't count.
6. The same script and seed always print the same thing, and asking for a `check` never changes what
   happens afterward.
7. Only a crash takes away the newest value that any live node has for a key, even if that key's
   latest value is lost. So with no crash, no entry is ever lost. With `copies N`, a latest value that
   N nodes have taken is lost only if N nodes that had it crash, whatever the network does and whoever
   joins or leaves. If a peer confirms a copy and then crashes, a node may still give its own up, or
   leave, on that word. That counts as the crash taking the value, since no node could know of it yet.
8. A node that holds a value never swaps it for an earlier one. Left in peace in one ring, each entry
   that isn't lost ends up on just its holders, and every get of it is then right.
9. Every put, get and leave ends, whoever crashes during it.
10. On a settled ring with more nodes than `copies`, the usual delays and no other trouble, a leave
    succeeds. Half a second after it, the ring is correct, and every get that was right before is
    right. That holds whatever happened to the ring earlier. But a put or a copy that's still on its
    way is other trouble, if it has a later value than any live node.
11. A node with entries stays in a ring of no more than `copies` nodes, even if all the others have
    its entries. So a ring with entries can't shrink below N nodes by leaves.
12. No number that a script accepts causes a panic.
13. With two copies of 10,000 entries on 1,000 nodes, a minute or two of heavy loss, or of delays of
    up to 3s, takes seconds and a few hundred MB at most. More copies or longer delays can take
    minutes, and far more memory. However many copies there are, leaves cost about as much as crashes.

## Other rules
A *round* is the second between one of a node's probes of its successor and the next.

### Pointers and lookups
- A node can't tell a crash from a cut cable. When nobody that it knows answers, it keeps its
  successors and goes on probing them, and meanwhile answers lookups as a ring of one.
- The last step of a lookup isn't a hop. The node before the key names the owner, and nothing is
  sent to the owner.
- A request is sent up to 6 times, 200ms apart, before the peer counts as silent. So where a round
  trip takes over 1.2s, live nodes look dead.
- A lookup is tried 4 times, with waits of 5s, 10s, 20s and 40s. It reports to the node that asked
  once for every 30 peers that it's offered to, and a last wait that brings a report is repeated.
  Otherwise the lookup fails, as it can even on a correct ring if the network loses enough.
- Each peer that ignores a lookup halves how much of its successor list the node tries for it, down
  to the first 16.
- A lookup is judged by who is alive when its answer arrives, and a get by the latest value then.
- Only a script's own lookups are printed, and not those that nodes make for upkeep.
- A node counts as live from its `join`, so the ring has a gap until it's in. It answers no probes
  until then, and no put or get.
- A joiner has only its contact to fall back on. If that goes before the joiner has been told of
  another live successor, it stays out until a node with that identifier is in a ring again. That's so
  even if a live member has answered its lookup, when the answer names the contact.
- A node doesn't tell a predecessor that it has been replaced. So if delays don't vary, nodes that
  join at once in ascending order find their places at about one a second.
- Rings from separate `start`s never merge, unless one comes to have an identifier that the other
  remembers.

### Checks
- Only closed rings count toward a split. Any other fault is a gap.
- A node that would drop its successor only for an instant is flagged too.
- A node that takes its successor for silent is flagged, unless delays don't vary, the peer is back
  within 1.2s, the node has passed over no live peer that a lookup could bring in, and the ring
  doesn't need a second such rescue to be correct. So a few are flagged that would have come through.
- While delays of 600ms or more are set, a check allows 599ms for the messages to come. One that's
  already on its way keeps its delay, so it can get a node flagged.
- A gap says `which has left` or `which has crashed` by how that identifier last stopped.
- The counts in an `ENTRIES` line have no commas. A leave's count has them, as in `1,000 entries`.

### Entries
- The node that asks for a put sends the copies itself, once the owner has answered with its list.
  That's the list that `show` prints, even if the owner is in touch with nobody on it. A node that
  confirmed is in `stored on`, even if it has crashed since.
- A word that's put twice is one value, unless another word was put for that key in between. After
  `ann`, `bob` and `ann`, a node that still has the first `ann` is listed as older, since `bob` would
  replace it. A get goes by the word alone, so there it's right.
- No check counts the older values of a lost entry, even while they keep the ring from being settled.
- A node that has given up its copy takes any value of that key again, even an earlier one.
- A node does no repair while its successor is silent. After a quiet spell, three changes of its
  neighbors in a row don't pause its repair, nor does one every 4 rounds. It begins again after at
  most 6 quiet rounds.
- Storing, fetching and repairing entries never changes a node's pointers. A put's or a get's lookup
  can, like any other.

### Leaves
- A leaving node hands each entry to the holders that come before it, as it was last told them, and
  then to its successors. It asks one more for each that's silent, or that an heir has passed over.
  If it has to stay, `it found` is the fewest that confirmed any entry. The copies that it has handed
  on are then surplus, and repair removes them.
- A leaving node tells each peer that has probed it in the last 3 rounds, since any may be its
  predecessor, and waits up to 1.2s for them. It tells its successor too, but doesn't wait for that.
  Until a peer says that it has moved on, a node that has a successor waits out those 1.2s, and tells
  any other peer that probes it. A predecessor that it still misses waits for the silence.
- A node whose leaving successor names it as next is a ring of one at once, until a peer answers it.
- A node that has left isn't remembered as a successor that fell silent, if its farewell arrived.
- A farewell that arrives after its sender has joined again is ignored by a node that has had a probe
  or an answer from the new one, or a farewell that names it. A predecessor that may get the
  farewell first is flagged.

### Scripts and the network
- A script with a line that can't be parsed isn't started. One that names a node that isn't running,
  or starts one that is, stops at that line.
- Times are whole milliseconds, and `wait` can't take the clock past 10,000 years.
- A message that's on its way when its sender crashes or leaves, or when a partition begins, still
  arrives.
- Nodes that are due to crash at the same time all do, even if the first crash ends a command. A crash
  that was scheduled for a node does nothing once it has left.
- A partition holds identifiers, so it applies to a node that joins later with one of them.
