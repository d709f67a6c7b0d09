# Notes

## Open questions
- **Should a joiner have more than its contact to fall back on?** Here it hasn't, so it can stay out
  for good, flagged, even though a live member has answered it. That happens if the contact passes
  its lookup on and crashes, and the answer names that contact. It could instead ask whoever answered.
- **Should a mass join be quick even if delays don't vary?** Here nodes that join at once in
  ascending order then find their places at about one a second, so 1,000 need over 13 minutes, where
  the usual delays need 27s. A node could tell the predecessor that it has just replaced, but that
  would change most runs' times.
- **When is a node that takes its successor for silent sure to keep it?** It keeps it only if that
  peer happens to get in touch before another answers. Here it's flagged unless delays don't vary,
  the peer is back within 1.2s, the node has passed over no live peer that a lookup could bring in,
  and the ring doesn't need a second such rescue to be correct. So a few nodes are flagged that
  would have come through, as rule 7 comes first.
- **While delays of 600ms or more are set, how slow may the messages to come be?** Here the check
  allows for 599ms. A message that's already on its way keeps its delay, so it can get a node flagged.

## Rules that must always hold
1. Every hop of my lookup gets strictly closer to the key going clockwise, even across zero, so it
   never passes the key or goes round in circles.
2. Once the ring is correct, my lookup names the first live node at or after the key.
3. A node never drops its last successor for an unverified one. A peer is verified when it has
   itself just answered a probe from this node. Being on a neighbor's list isn't enough.
4. Left in peace after joins and crashes, the nodes repair their successor lists and shortcuts. Each
   ends up in the same ring as its contact, and as the last 4 of its successors that fell silent,
   if they're in one. So all end up in one ring, unless a joiner's contact is in none, or nobody
   remembers a live node across a split. Even then each ring is repaired, and the fault is flagged.
5. A ring with a gap or a split is never called correct, and a correct one is never flagged. A node
   that may still drop its right successor, for what has already happened, is a gap.
6. The same script and seed always print the same thing.
7. Once the ring is called correct, with no loss, no cut and every delay under 600ms, each later
   lookup is right and each later check says correct, until a node starts, joins or crashes or I
   change the network.
8. Asking for a `check` never changes what happens afterward.

## Other rules
- A node can't tell a crash from a cut cable. When nobody that it knows answers, it keeps its
  successors and goes on probing them, and meanwhile answers lookups as a ring of one.
- The last step of a lookup isn't a hop. The node before the key names the owner, and nothing is
  sent to the owner.
- A request is sent up to 6 times, 200ms apart, and then the peer counts as silent. So where a round
  trip takes over 1.2s, live nodes look dead.
- A lookup is tried 4 times, with waits of 5s, 10s, 20s and 40s. It reports to the node that asked
  once for every 30 peers that it's offered to, and a last wait that brings a report is repeated.
  Otherwise the lookup fails, as it can even on a correct ring if the network loses enough.
- Each peer that ignores a lookup halves how much of its successor list the node tries for it, down
  to the first 16.
- A lookup is judged by who is alive when its answer arrives. A wrong or failed one doesn't change
  the exit code.
- A node counts as live from its `join`, so the ring has a gap until it's in. It answers no probes
  until then. If its contact crashes before it's been told of a live successor, it stays out until
  a node with that identifier is in a ring again.
- A split heals only if some node still knows one on the other side. A node remembers its contact,
  and the last 4 successors that fell silent. Rings from separate `start`s never merge, unless
  one comes to have an identifier that the other remembers.
- A split is flagged when the successors form more than one closed ring. Any other fault is a gap.
- A node that would drop its successor only for an instant is flagged too.
- A message that's on its way when its sender crashes, or when a partition begins, still arrives.
- A partition holds identifiers, so it applies to a node that joins later with one of them.
- Only a script's own lookups are printed, and not those that nodes make for upkeep.
- A script with a line that can't be parsed isn't started. One that names a node that isn't running,
  or starts one that is, stops at that line.
- Times are whole milliseconds, and `wait` can't take the clock past 10,000 years.
