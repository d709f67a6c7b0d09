# Notes

## Open questions
- **Does rule 15 count a crash that a node can't know of yet?** Here it does. If a peer confirms a
  copy and then crashes, the node may still give its own up, or leave, on that word. So the value goes
  a moment after the crash. No node could tell that from a peer that's still running.
- **Is a put or a copy that's still on its way "other trouble" in rule 13?** Here it is, if it has a
  later value than any live node. When it arrives it can change what a get finds, leave or no leave.

## Rules that must always hold
1. Every hop of my lookup gets strictly closer to the key going clockwise, even across zero, so it
   never passes the key or goes round in circles.
2. Once the ring is correct, my lookup names the first live node at or after the key.
3. A node never drops its last successor for an unverified one. A peer is verified when it has
   itself just answered a probe from this node. Being on a neighbor's list isn't enough.
4. Left in peace after joins, leaves and crashes, the nodes repair their successor lists and
   shortcuts. Each ends up in the same ring as its contact, and as the last 4 of its successors that
   fell silent, if they're in one. So all end up in one ring, unless a joiner's contact is in none,
   or nobody remembers a live node across a split. Even then each ring is repaired, and the fault is
   flagged.
5. A ring with a gap or a split is never called correct, and a correct one is never flagged. A node
   that may still drop its right successor, for what has already happened, is a gap.
6. The same script and seed always print the same thing.
7. Once the ring is called correct, with no loss, no cut and every delay under 600ms, each later
   lookup is right and each later check says correct, until a node starts, joins, leaves or crashes
   or I change the network. A leave that fails doesn't count.
8. Asking for a `check` never changes what happens afterward.
9. With no crash, no entry is ever lost. With `copies N`, a latest value that N nodes have taken is
   lost only if N nodes that had it crash, whatever the network does and whoever joins or leaves.
10. A node that holds a value never swaps it for an earlier one. Left in peace in one ring, each
    entry that isn't lost ends up on just its holders, and every get of it is then right.
11. Every put, get and leave ends, whoever crashes during it.
12. In a script with no `put`, nodes send nothing to keep entries. So one with no `copies`, `put`,
    `get` or `entries` prints just what it would if the ring kept none.
13. On a settled ring with more nodes than `copies`, the usual delays and no other trouble, a leave
    succeeds. Half a second after it, the ring is correct, and every get that was right before is
    right. That holds whatever happened to the ring earlier.
14. In a script with no `leave`, nodes do nothing for the sake of leaving. So it prints just what it
    would if they couldn't.
15. Only a crash takes away the newest value that any live node has for a key, even if that key's
    latest value is lost.
16. A node with entries stays in a ring of no more than `copies` nodes, even if all the others have
    its entries. So a ring with entries can't shrink below N nodes by leaves.
17. No number that a script accepts causes a panic.
18. With 10,000 entries on 1,000 nodes, a spell of bad network takes seconds and a few hundred MB at
    most. However many copies there are, leaves cost about as much as crashes.

## Other rules
- A node can't tell a crash from a cut cable. When nobody that it knows answers, it keeps its
  successors and goes on probing them, and meanwhile answers lookups as a ring of one.
- The last step of a lookup isn't a hop. The node before the key names the owner, and nothing is
  sent to the owner.
- A request is sent up to 6 times, 200ms apart, and then the peer counts as silent. So where a round
  trip takes over 1.2s, live nodes look dead.
- A lookup is tried 4 times, with waits of 5s, 10s, 20s and 40s. It reports to the node that asked
  once for every 30 peers that it's offered to, and a last wait that brings a report is repeated.
  Otherwise the lookup fails, as it can even on a correct ring if the network loses enough.
- Each peer that ignores a lookup halves how much of its successor list the node tries for it, down
  to the first 16.
- A lookup is judged by who is alive when its answer arrives. A wrong or failed one doesn't change
  the exit code.
- A node counts as live from its `join`, so the ring has a gap until it's in. It answers no probes
  until then, and no put or get. If its contact crashes or leaves before it's been told of a live
  successor, it stays out until a node with that identifier is in a ring again.
- A joiner has only its contact to fall back on. So it stays out, flagged, even if a live member has
  answered its lookup, when that answer names the contact and the contact has gone.
- A node doesn't tell a predecessor that it has been replaced. So if delays don't vary, nodes that
  join at once in ascending order find their places at about one a second.
- A split heals only if some node still knows one on the other side. A node remembers its contact,
  and the last 4 successors that fell silent. Rings from separate `start`s never merge, unless
  one comes to have an identifier that the other remembers.
- A split is flagged when the successors form more than one closed ring. Any other fault is a gap.
- A node that would drop its successor only for an instant is flagged too.
- A node that takes its successor for silent is flagged, unless delays don't vary, the peer is back
  within 1.2s, the node has passed over no live peer that a lookup could bring in, and the ring
  doesn't need a second such rescue to be correct. So a few are flagged that would have come through.
- While delays of 600ms or more are set, a check allows 599ms for the messages to come. One that's
  already on its way keeps its delay, so it can get a node flagged.
- A message that's on its way when its sender crashes or leaves, or when a partition begins, still
  arrives.
- Nodes that are due to crash at the same time all do, even if the first crash ends a command.
- A partition holds identifiers, so it applies to a node that joins later with one of them.
- The node that asks for a put sends the copies itself, once the owner has answered with its list.
  That's the list that `show` prints, even if the owner is in touch with nobody on it. A node that
  confirmed is in `stored on`, even if it has crashed since.
- A word that's put twice is one value, unless another word was put for that key in between. After
  `ann`, `bob` and `ann`, a node that still has the first `ann` is listed as older, since `bob` would
  replace it. A get goes by the word alone, so there it's right.
- A get is judged by the latest value when its answer arrives.
- Nodes can't tell that an entry is lost, so they go on repairing the newest value of it that's left.
  A ring isn't settled while they hold different older values, though no check counts those.
  A node that has given up its copy takes any value of that key again, even an earlier one.
- A node does no repair while its successor is silent, or while its neighbors keep changing, as they
  do on a bad network. After a quiet spell, three changes in a row don't stop it, nor does one every 4
  rounds. It begins again after at most 6 quiet rounds.
- Storing, fetching and repairing entries never changes a node's pointers. A put's or a get's lookup
  can, like any other.
- The counts in an `ENTRIES` line have no commas. A leave's count has them, as in `1,000 entries`.
- A leaving node hands each entry to the holders that come before it, as it was last told them, and
  then to its successors. It asks one more for each that's silent, or that an heir has passed over.
  If it has to stay, `it found` is the fewest that confirmed any entry.
- A node takes no entries while it's leaving. If it has to stay, the copies that it has handed on are
  surplus, and repair removes them.
- A leaving node tells each peer that has probed it in the last 3 rounds, since any may be its
  predecessor, and waits up to 1.2s for them. It tells its successor too, but doesn't wait for that.
  Until a peer says that it has moved on, a node that has a successor waits out those 1.2s, and tells
  any other peer that probes it. A predecessor that it still misses waits for the silence.
- A node whose leaving successor names it as next is a ring of one at once, until a peer answers it.
- A node that has left isn't remembered as a successor that fell silent, if its farewell arrived.
- A farewell that arrives after its sender has joined again is ignored by a node that has had a probe
  or an answer from the new one, or a farewell that names it. A predecessor that may get the
  farewell first is flagged.
- A gap says `which has left` or `which has crashed` by how that identifier last stopped. A crash
  that was scheduled for a node does nothing once it has left.
- Only a script's own lookups are printed, and not those that nodes make for upkeep.
- A script with a line that can't be parsed isn't started. One that names a node that isn't running,
  or starts one that is, stops at that line.
- Times are whole milliseconds, and `wait` can't take the clock past 10,000 years.
