# Notes

## Open questions
- **What makes a successor "verified"?** Here, it has itself just answered a probe from this node.
  Being on a neighbor's list isn't enough.
- **What does a node do when nobody that it knows answers?** It can't tell a crash from a cut
  cable. Here it keeps its successors and goes on probing them, and meanwhile answers lookups as a
  ring of one, so that the last survivor is still of use.
- **Is the last step of a lookup a hop?** The owner is usually past the key, so a hop to it
  wouldn't get closer. Here the node before the key names the owner, and nothing is sent to it.

## Rules that must always hold
1. Every hop of my lookup gets strictly closer to the key going clockwise, even across zero, so it
   never passes the key or goes round in circles.
2. Once the ring is correct, my lookup names the first live node at or after the key.
3. A node never drops its last successor for one that it hasn't heard from.
4. Left in peace after joins and crashes, the nodes repair their successor lists and shortcuts.
5. A ring with a gap or a split is never called correct, and a correct one is never flagged.
6. The same script and seed always print the same thing.
