# ring

Runs a [Chord](https://en.wikipedia.org/wiki/Chord_(peer-to-peer)) overlay on a simulated,
unreliable network. Give it a script of joins, crashes and lookups. It explains every hop of every
lookup, and flags gaps and splits in the ring.

    stet build
    tmp/main examples/tour.ring
    tmp/main --seed 7 < examples/split.ring

Here's a part of what the first prints. The same script and seed always print the same thing.

    [7.128s] crash 38 42
    [7.128s] check: the ring of 8 nodes is BROKEN, with 3 successor lists and 7 shortcuts to repair
      GAP: 32 points to 38, which has crashed
    [7.128s] lookup 54 from 8
          +0ms  8 -> 42 by shortcut +32, distance to the key 46 -> 12
       +1200ms  8 hears nothing from 42, and looks for another way
       +1200ms  8 -> 32 by successor #3, distance to the key 46 -> 22
       +1213ms  32 -> 48 by successor #3, distance to the key 22 -> 6
       +1231ms  48 -> 51 by successor #1, distance to the key 6 -> 3
       +1247ms  51 names its successor 56, as 54 is in (51, 56]
       +1259ms  owner 56 after 3 hops: right
    [13.387s] settled after 5s: the ring of 8 nodes is correct

The exit code is 0 if the ring ends up correct, 1 if it doesn't, 2 for a script that's wrong or
can't be read, and 3 if output was lost.

## What "correct" promises
The ring is *correct* when each live node's first successor is the next live node, and nothing that
has already happened can still make a node drop it. A cut may have left a probe too little time, for
instance, or a newcomer may have answered one and then crashed. If that's all that's wrong, the ring
is BROKEN, with a line for each such node, in ascending order:

      GAP: 60 is about to drop 120, which is its right successor

Once the ring is called correct, each later lookup is right and each later check says correct.
Asking for a check never changes what happens afterward. The promise has these limits:
- It needs no loss, no cut and every delay under 600ms. It ends when a node starts, joins or
  crashes, or you change the network.
- Trouble that's still to come isn't flagged: loss or a cut that's still set, a scheduled crash, or
  delays of 600ms or more. So a ring can be called correct just before those break it.
- It covers first successors. The rest of each list, and the shortcuts, may still need repair, so a
  lookup can be slow or need another attempt.

A short cut that the nodes are sure to ride out isn't flagged. But a flag means that a node *may*
drop its successor, and with lucky delays it won't.

## Scripts
Each line has one command, and `#` begins a comment. A time is written as `250ms`, `5s` or `2m`.
Simulated time passes only during `wait`, `settle` and `lookup`.

| Command | What it does |
|-|-|
| `bits N` | Makes the circle 2^N identifiers round, for N from 1 to 64. It's 8 by default. |
| `successors N` | Sets how many neighbors a node remembers. It's 3 by default. This and `bits` come first. |
| `start NODE` | Starts a ring of one. |
| `join NODE... via NODE` | Starts nodes that know only that one. A crashed node may join again. |
| `crash NODE... [in TIME]` | Stops nodes without warning. With `in`, that can be in the middle of a lookup. |
| `lookup KEY from NODE` | Follows a lookup to its end, and says whether the answer is right. |
| `wait TIME` | Lets the nodes work. |
| `settle [TIME]` | Looks once a second until the ring is correct and every successor list and shortcut is right, or for TIME (2m), and then checks. |
| `check` | Flags gaps and splits. Every script ends with a check. |
| `show` | Prints each node's pointers. `+8:21` is the shortcut for 8 steps ahead. Repeats are left out. |
| `loss PERCENT`, `duplicate PERCENT` | Sets the chance for each message. Both begin at 0%. |
| `delay SHORTEST LONGEST` | Sets how long messages take. It begins as `delay 10ms 50ms`. |
| `partition NODE...`, `heal` | Cuts these nodes off from the rest, or mends every cut. |

## How the nodes work
Once a second, a node probes its successor, copies its list, and learns of anyone who has come
between them. If the successor is silent, it probes the rest of its list and then its other peers,
nearest first. It also refreshes one shortcut each second. It joins by having a peer look up its own
identifier, and repeats that every four seconds, which is what merges a split ring.

The nodes' rules begin in src/node.stet, and use no clock or socket. src/simulation.stet runs them,
and src/health.stet judges them. To see who is about to drop a successor, src/forecast.stet runs a
copy of the simulation 1.2s ahead. A ring of 1,000 nodes settles in under a second of real time, and
one of 20,000 in about 40 seconds.

## What's proved, and what's tested
Proved, for every state that a node can be in and every message that it can get:
- Whenever a node forwards a lookup, or resends it, that's to a peer strictly closer to the key
  going clockwise, including across zero.
- A live node whose first successor is right never decides on any owner but the first live node at
  or after the key, however stale its other pointers are. While that successor answers, the node
  always decides on an owner or a hop.
- A node's successor list changes only when a peer answers a probe that was sent to it, and that
  peer is then first on the list. The list never becomes empty again. The only successor that a node
  takes up without such an answer is itself.
- Given each live node's successor, the check finds none of them wrong exactly when they're all
  right. The owner that an answer is judged against is the first live node at or after the key.
- No single message or timer changes the successor of a steady node: one that isn't searching, is
  waiting on nobody that it would adopt instead, and can still resend all that it has asked its
  successor.

Only tested, with generated joins, crashes, losses, delays and partitions, and on 1,000 nodes:
- That the ring, the lists and the shortcuts are repaired once the trouble stops.
- That a ring that's called correct stays so, that the right nodes are flagged as about to drop
  their successors, and that a check changes nothing.
- That a lookup's answer gets back to the node that asked, unchanged and in few hops.
- That a node falls back on itself only when nobody that it knows answers.
- Listing the rings of a split, the simulated network, reading scripts and all that's printed.
