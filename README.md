# ring

Runs a [Chord](https://en.wikipedia.org/wiki/Chord_(peer-to-peer)) overlay on a simulated,
unreliable network. Give it a script of joins, leaves, crashes and lookups. It explains every hop of
every lookup, and flags gaps and splits in the ring. The nodes can also keep a directory's entries,
so you can see whether those survive.

    stet build
    tmp/main examples/tour.ring
    tmp/main --seed 7 < examples/split.ring

Here's a part of what the first prints. The same script and seed always print the same thing.

    [7.128s] crash 38 42
    [7.128s] check: the ring of 8 nodes is BROKEN, with 3 successor lists and 7 shortcuts to repair
      GAP: 32 points to 38, which has crashed
    [7.128s] lookup 54 from 8
          +0ms  8 -> 42 by shortcut +32, distance to the key 46 -> 12
       +1200ms  8 hears nothing from 42, and looks for another way
       +1200ms  8 -> 32 by successor #3, distance to the key 46 -> 22
       +1213ms  32 -> 48 by successor #3, distance to the key 22 -> 6
       +1231ms  48 -> 51 by successor #1, distance to the key 6 -> 3
       +1247ms  51 names its successor 56, as 54 is in (51, 56]
       +1259ms  owner 56 after 3 hops: right
    [13.387s] settled after 5s: the ring of 8 nodes is correct

The exit code is 0 if the ring ends up correct, 1 if it doesn't, 2 for a script that's wrong or
can't be read, and 3 if output was lost. A lookup that's wrong or fails doesn't change it.

## What "correct" promises
The ring is *correct* when each live node's first successor is the next live node, and nothing that
has already happened can still make a node drop it. A cut may have left a probe too little time, for
instance, or a newcomer may have answered one and then crashed. If that's all that's wrong, the ring
is BROKEN, with a line for each such node, in ascending order:

      GAP: 60 is about to drop 120, which is its right successor

Once the ring is called correct, each later lookup is right and each later check says correct.
Asking for a check never changes what happens afterward. The promise has these limits:
- It needs no loss, no cut and every delay under 600ms. It ends when a node starts, joins,
  leaves or crashes, or you change the network.
- Trouble that's still to come isn't flagged: loss or a cut that's still set, a scheduled crash, or
  delays of 600ms or more. So a ring can be called correct just before those break it.
- It covers first successors. The rest of each list, and the shortcuts, may still need repair, so a
  lookup can be slow or need another attempt. The node that asked waits for as long as it's on its
  way.

A short cut that the nodes are sure to ride out isn't flagged. But a flag means that a node *may*
drop its successor, and with lucky delays it won't.

## Where repair stops
Left in peace, each node ends up in the same ring as its contact, and as the last 4 of its
successors that fell silent, if they're in one. Every ring gets its lists and shortcuts right. That
can leave two faults, which stay flagged:
- A joiner stays out if its contact has crashed or left, or is stuck outside too.
- A split stays if nobody remembers a live node on the other side.

Repair can take longer than `settle` waits by default. If delays don't vary, 500 nodes that join at
once in ascending order need about 7 simulated minutes.

## Entries
`put` stores a word on the owner that its lookup names, and on the first N − 1 of that node's
successors, where N is `copies`. `get` asks the named owner, and ends with a line such as
`120 has ann: right` or `120 has no entry: WRONG, the latest is ann`. If the owner is silent, either
one looks the key up again, and fails at the fourth silence.

A key's *latest* value is that of the last put that any node has taken, even if that put failed. Its
*holders* are the first N live nodes at or after it. `entries` lists the live nodes that have the
latest value, and those that have an earlier one, clockwise from the key:

      100 = bob, on 10 60, older on 120 200
      130 = cy, LOST

An entry that isn't lost is *to repair* unless just its holders have it, each with the latest value.
While any is lost or to repair, each check ends with a line such as `ENTRIES: 1 to repair, 0 lost`.
Neither those nor wrong gets change the ring's verdict or the exit code. A correct ring can still
give a wrong get for a few seconds, as when a newcomer has yet to receive its entries.

If a key's latest value is lost, the nodes keep the newest that's left, and move it to the holders.
Only a crash takes that away. `settle` waits until no node has an earlier one.

## Leaving
`leave` takes a node out tidily. It hands each of its entries, owned or not, to the N other nodes that
should then hold it, as far as it knows. Then it tells its predecessor who comes next, and stops. The
predecessor probes that node at once.

    [30.100s] leave 120
         +80ms  120 has left, handing on 2 entries

On a settled ring with more than N nodes, the usual delays and no other trouble, a leave succeeds.
Half a second later the ring is correct, and every get that was right before is right, whatever
happened to the ring earlier. A check straight after it may still show
`GAP: 60 points to 120, which has left`. A predecessor that's silent finds out as it would after a
crash.

A node with entries stays, and goes on running, unless N others confirm them. So it can't leave a
ring of N nodes or fewer, or while it's cut off. That doesn't change the exit code:

          +0ms  FAILED: 120 stays, as its entries need 2 other nodes, and it found 1

## Scripts
Each line has one command, and `#` begins a comment. A time is written as `250ms`, `5s` or `2m`.
Simulated time passes only during `wait`, `settle`, `lookup`, `put`, `get` and `leave`.

| Command | What it does |
|-|-|
| `bits N` | Makes the circle 2^N identifiers round, for N from 1 to 64. It's 8 by default. |
| `successors N` | Sets how many neighbors a node remembers. It's 3 by default. |
| `copies N` | Sets how many nodes hold each entry, from 1 to one more than `successors`. It's 2 by default. These three come first, in any order. |
| `start NODE` | Starts a ring of one. |
| `join NODE... via NODE` | Starts nodes that know only that one. One that has crashed or left may join again, and comes back empty. |
| `crash NODE... [in TIME]` | Stops nodes without warning. With `in`, that can be in the middle of a lookup. |
| `leave NODE` | Has a node hand on its entries, tell its predecessor who comes next, and stop. |
| `lookup KEY from NODE` | Follows a lookup to its end, and says whether the answer is right. |
| `put KEY VALUE from NODE` | Looks the key up, and stores one word on the owner and its next successors. |
| `get KEY from NODE` | Looks the key up, asks the owner, and says whether it has the latest value. |
| `wait TIME` | Lets the nodes work. |
| `settle [TIME]` | Looks once a second until the ring is correct and no successor list, shortcut or entry is to repair, or for TIME (2m), and then checks. |
| `check` | Flags gaps and splits, and counts the entries that are to repair or lost. Every script ends with a check. |
| `show` | Prints each node's pointers. `+8:21` is the shortcut for 8 steps ahead. Repeats are left out. |
| `entries` | Prints each key's latest value, and which nodes have it or an older one. |
| `loss PERCENT`, `duplicate PERCENT` | Sets the chance for each message. Both begin at 0%. |
| `delay SHORTEST LONGEST` | Sets how long messages take. It begins as `delay 10ms 50ms`. |
| `partition NODE...`, `heal` | Cuts these nodes off from the rest, or mends every cut. |

## How the nodes work
Once a second, a node probes its successor, copies its list, and learns of anyone who has come
between them. If the successor is silent, it probes the rest of its list and then its other peers,
nearest first. It also refreshes one shortcut each second. It joins by having a peer look up its own
identifier, and repeats that every four seconds, which is what merges a split ring.

Each round, a node also hands the entries that it owns to its first N − 1 successors. If it has
another entry that nobody has handed to it for three rounds, it looks that key up, and hands the
entry to the holders that are nearer to the key. It gives up its own copy only if N of those confirm.
So the N nearest nodes that ever take a value keep it until they crash or leave, or a later one comes.
A node that's leaving confirms nothing, and one that confirms a copy while it's giving that up keeps
it. A node whose neighbors keep changing pauses its repair, so a bad network doesn't spread copies.

The nodes' rules begin in src/node.stet, and use no clock or socket. src/simulation.stet runs them,
and src/health.stet judges them. To see who is about to drop a successor, src/forecast.stet runs a
copy of the simulation 1.2s ahead, or 3.4s if a late farewell is on its way. With the usual delays, a
ring of 1,000 nodes settles in under a second of real time, and one of 20,000 in about 40 seconds. If
delays are long and most shortcuts are stale, one lookup on 1,000 nodes can take over a minute.

On 1,000 nodes, 10,000 puts take about a minute with the usual delays, since the whole ring runs for
the 50 simulated minutes that they add up to. After `delay 0ms 0ms`, they take under a second. All
those nodes can leave, one after another, in about 5 seconds. With `copies 20`, 300 leaves take about
11 seconds, much as 300 crashes do. With two copies, two minutes of `loss 80` take 3 seconds, and one
of `delay 0ms 3s` takes 7, each in under 100MB. Twenty copies make a bad network far slower: a minute
of `loss 50` then takes over a minute.

## What's proved, and what's tested
Proved of a node, for every state that it can be in and every message that it can get:
- **Hops.** Whenever it forwards a lookup, or resends it, that's to a peer strictly closer to the
  key going clockwise, including across zero. While its successor answers, it always decides on an
  owner or a hop.
- **Successors.** Its list changes only when a peer answers a probe that this node has sent it since
  it last started, and that peer is then first on the list. An answer that the node is still waiting
  for is always taken, unless it's holding out for a nearer peer. The list never becomes empty again.
  Without such an answer, the only new successor that it can take is itself, as a ring of one. That
  it does so only when nobody that it knows answers, or a leaving successor names it as next, is only
  tested.

Proved of the part of a node that keeps entries. That the rest of the node keeps that part intact, and
passes its messages in and out unchanged, is only tested.
- **Entries.** Its store never swaps a value for an earlier one, and nothing that it's handed takes a
  value away. It confirms a value only if it then holds that or a later one. Its store gives a copy up
  only on the word of N nodes that are nearer to the key. That those nodes really confirmed that copy
  is only tested.
- **Leaving.** While it's marked as leaving, it takes and confirms no entries. It never counts itself
  among the N nodes that have to take its own. That it's marked all through a leave, hands on every
  entry, and goes only once N others have confirmed them is only tested.

Proved of the whole simulation, for any number of nodes and any history:
- **Owners.** If the same nodes run all through a lookup, each with its right first successor, then
  any owner that the asking node reports is the first live node at or after the key. It doesn't
  matter how stale the other pointers are, or which messages are lost, duplicated, or left over from
  earlier lookups and crashed nodes. The owner that an answer is judged against is the first live
  node too. That an answer does arrive, and in few hops if the shortcuts are right, is only tested.
- **Checks.** `check`, `settle` and the exit code go by one survey. It never calls a ring correct
  unless each live node's first successor is the next live node. If they all are, it flags nothing
  but nodes that are about to drop theirs. Which gap it names for which node, the rings of a split
  and the counts of pointers to repair are only tested.
- **Staying correct.** A correct ring that's *steady* stays correct, given no loss, no cut and every
  delay under 600ms. Through any waits, lookups, puts, gets and leaves in which the node stays, no node
  drops its successor, no lookup names a wrong owner, and each check says correct. That lasts until a
  node starts, joins, leaves or crashes, the network is changed, or the clock nears 10,000 years.

  A ring is steady when no leaving node's farewell is on its way, no node is looking for a new
  successor or waiting to hear from a nearer one, and each has time to resend all that it has asked its
  successor and get a reply. A check can call other rings correct too, by running a copy of the
  simulation ahead, and doesn't tell you when it has. For those, the same promise is only tested.

The proofs don't rule out a panic, or a run that never ends. That the simulation is only asked about
running nodes, and never for a negative wait, is checked at run time. The compiler makes sure that a
run reads no clock, file or randomness beyond its seed, and that a check can't edit the simulation.

Also only tested, with generated joins, leaves, crashes, instant rejoins, losses, delays and
partitions, and on 1,000 nodes:
- That the ring, the lists and the shortcuts are repaired once the trouble stops, as far as "Where
  repair stops" says.
- That an entry is lost only if N nodes that had it crash, or all that did if there were fewer, and
  that in peace the others end up on just their holders, with every get right.
- That only a crash takes away the newest value that's left of a key.
- That every put and get ends, that keeping entries changes no pointer, and which entries are called
  latest, lost or to repair.
- That every leave ends, and all that "Leaving" promises of one from a settled ring.
- That neither a bad network nor a run of leaves multiplies the copies, or the work of keeping them.
- That nodes that are due to crash together do, and that no number in a script causes a panic.
- That the right nodes are flagged as about to drop their successors.
- How often the network loses and duplicates, reading scripts, carrying out their commands and all
  that's printed.
