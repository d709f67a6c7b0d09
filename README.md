# ring

This program runs a [Chord](https://en.wikipedia.org/wiki/Chord_(peer-to-peer)) ring on a simulated,
unreliable network. It's for developers of a peer directory, who need to find the node that's
responsible for a number though no node knows all the others. You give it a script of joins, crashes,
lookups and leaves. It explains every hop of every lookup, flags gaps and splits in the ring, and
shows whether the directory's entries survive.

## A first script
This is examples/first.ring. Four nodes form a ring and store a word. Then one of them crashes, and
another leaves.

    start 10
    join 60 120 200 via 10
    settle
    lookup 190 from 10
    put 100 ann from 60
    crash 120
    check
    settle
    get 100 from 60
    leave 200
    settle

Build the program, and run the script:

    stet build
    tmp/main examples/first.ring

It prints this. The times are simulated, and a line with `+` counts from the start of its command.

    [0.000s] start 10
    [0.000s] join 60 120 200 via 10
    [4.000s] settled after 4s: the ring of 4 nodes is correct
    [4.000s] lookup 190 from 10
          +0ms  10 -> 120 by successor #2, distance to the key 180 -> 70
         +38ms  120 names its successor 200, as 190 is in (120, 200]
         +73ms  owner 200 after 1 hop: right
    [4.073s] put 100 ann from 60
          +0ms  60 names its successor 120, as 100 is in (60, 120]
          +0ms  owner 120 after 0 hops: right
         +94ms  stored on 120 200
    [4.167s] crash 120
    [4.167s] check: the ring of 3 nodes is BROKEN, with 3 successor lists and 8 shortcuts to repair
      GAP: 60 points to 120, which has crashed
      ENTRIES: 1 to repair, 0 lost
    [9.167s] settled after 5s: the ring of 3 nodes is correct
    [9.167s] get 100 from 60
          +0ms  60 names its successor 200, as 100 is in (60, 200]
          +0ms  owner 200 after 0 hops: right
         +79ms  200 has ann: right
    [9.246s] leave 200
        +107ms  200 has left, handing on 1 entry
    [10.353s] settled after 1s: the ring of 2 nodes is correct

With no file, the program reads the script from standard input. `--seed N` chooses other random delays
and losses, and the same script and seed always print the same thing. There are two longer scripts in
examples/.

The exit code is 0 if the ring ends up correct, 1 if it doesn't, 2 for a script that's wrong or can't
be read, and 3 if output was lost. It's 0 when no nodes are running, too. A lookup, a put, a get or a
leave that fails or is wrong doesn't change it, and nor does a lost entry.

## The words that it uses
- Nodes and *keys* are numbers on a circle. Clockwise is upward, and the last number is followed by 0.
- A key's *owner* is the first live node at or after it. A *lookup* finds the owner by passing from
  node to node, and each such pass is a *hop*.
- A node's *successors* are the next few nodes clockwise, as far as it knows. Its *predecessor* is the
  node just before it.
- A node's *shortcuts* point to the owners of the keys that are 1, 2, 4, 8 and so on steps ahead of it.
  They make lookups quick. Together with the successors and the predecessor, they're its *pointers*.
- A node's *contact* is the one that it joined through, which is all that it knows at first.
- A *probe* asks a node for its neighbors. A node that doesn't reply within 1.2s is *silent*.
- A *gap* is a node whose first successor isn't the next live node, or is about not to be. A *split*
  is when the nodes form more than one ring. The ring is *correct* if it has neither.
- An *entry* is a key with one word as its value. Its *holders* are the first N live nodes at or after
  the key, where N is the setting `copies`.
- The ring is *settled* when it's correct, and no successor list, shortcut or entry is left to repair.

## Commands
Each line of a script has one command, and `#` begins a comment. A line ends with LF or CR LF, and a
lone CR doesn't end one. A time is written as `250ms`, `5s` or `2m`. Simulated time passes only during
`wait`, `settle`, `lookup`, `put`, `get` and `leave`.

| Command | What it does |
|-|-|
| `bits N` | Makes the circle 2^N identifiers round, for N from 1 to 64. It's 8 by default. |
| `successors N` | Sets how many successors a node remembers. It's 3 by default. |
| `copies N` | Sets how many nodes hold each entry, from 1 to one more than `successors`. It's 2 by default. These three come first, in any order. |
| `start NODE` | Starts a ring of one. |
| `join NODE... via NODE` | Starts nodes, whose contact is the one after `via`. One that has crashed or left may join again, and comes back empty. |
| `crash NODE... [in TIME]` | Stops nodes without warning. With `in`, that can be in the middle of a lookup. |
| `leave NODE` | Has a node hand on its entries, tell its predecessor who comes next, and stop. |
| `lookup KEY from NODE` | Follows a lookup to its end, and says whether the answer is right. |
| `put KEY VALUE from NODE` | Looks the key up, and stores one word on the owner and its next successors. |
| `get KEY from NODE` | Looks the key up, asks the owner, and says whether it has the latest value. |
| `wait TIME` | Lets the nodes work. |
| `settle [TIME]` | Looks once a second until the ring is settled, or for TIME (2m), and then checks. |
| `check` | Flags gaps and splits, and counts the entries that are to repair or lost. Every script ends with a check. |
| `show` | Prints each node's pointers. `+8:21` is the shortcut for 8 steps ahead. Repeats are left out. |
| `entries` | Prints each key's latest value, and which nodes have it or an older one. |
| `loss PERCENT`, `duplicate PERCENT` | Sets the chance for each message. Both begin at 0%. |
| `delay SHORTEST LONGEST` | Sets how long messages take. It begins as `delay 10ms 50ms`, which this page calls the usual delays. |
| `partition NODE...`, `heal` | Cuts these nodes off from the rest, or mends every cut. |

A crash with `in` only happens while the simulation runs. So even `crash 120 in 0ms` waits until it
next does, which a `check`, or a `settle` of a settled ring, doesn't bring about.

Each `partition` puts its nodes on a new side together. So a later one can put nodes that an earlier
one parted on the same side, with no `heal`.

## Entries
`put` stores a word on the owner that its lookup names, and on the first N − 1 of that node's
successors, where N is `copies`. `get` asks the named owner, and ends with a line such as
`120 has ann: right` or `120 has no entry: WRONG, the latest is ann`. If the owner is silent, either
one looks the key up again, and fails at the fourth silence.

A key's *latest* value is that of the last put that any node has taken, so a put that fails can
still replace the value. `entries` lists the live nodes that have the latest value, and those that
have an earlier one, clockwise from the key:

      100 = bob, on 10 60, older on 120 200
      130 = cy, LOST

An entry that isn't lost is *to repair* unless just its holders have it, each with the latest value.
While any is lost or to repair, each check ends with a line such as `ENTRIES: 1 to repair, 0 lost`.
Neither those nor wrong gets keep the ring from being correct. A correct ring can still give a wrong
get for a few seconds, as when a newcomer has yet to receive its entries.

If a key's latest value is lost, the nodes keep the newest that's left, and move it to the holders.
Only a crash takes that away. `settle` waits until no node has an earlier one.

## Leaving
`leave` takes a node out tidily. It hands each of its entries, owned or not, to the N other nodes that
should then hold it, as far as it knows. Those are its *heirs*. Then it says *farewell*, which tells
its predecessor who comes next, and stops. The predecessor probes that next node at once.

On a settled ring with more than N nodes, the usual delays and no other trouble, a leave succeeds.
Half a second later the ring is correct, and every get that was right before is right, whatever
happened to the ring earlier. A check straight after it may still show
`GAP: 60 points to 120, which has left`. A predecessor that's silent finds out as it would after a
crash.

A node with entries stays, and goes on running, unless N others confirm them. So it can't leave a
ring of N nodes or fewer, or while it's cut off. The leave then ends with a line such as this:

          +0ms  FAILED: 120 stays, as its entries need 2 other nodes, and it found 1

A leave has these limits too:
- It fails if a silent predecessor is needed as an heir.
- It can succeed though an heir has crashed since confirming, and the entry may then be lost.
- It can strand a joiner whose contact is the node that leaves. It can also make a split last, if that
  node was the last that either side knew of on the other. Both are flagged.
- A get straight after it can stall for 5s, while the predecessor has yet to hear from the next node.

## What "correct" promises
The ring is correct when each live node's first successor is the next live node, and nothing that
has already happened can still make a node drop it. A cut may have left a probe too little time, for
instance, or a newcomer may have answered one and then crashed. If that's all that's wrong, the ring
is BROKEN, with a line for each such node, in ascending order:

      GAP: 60 is about to drop 120, which is its right successor

Once the ring is called correct, each later lookup is right and each later check says correct.
Asking for a check never changes what happens afterward. The promise has these limits:
- It needs no loss, no cut and every delay under 600ms. It ends when a node starts, joins,
  leaves or crashes, or you change the network.
- Trouble that's still to come isn't flagged: loss or a cut that's still set, a scheduled crash, or
  delays of 600ms or more. So a ring can be called correct just before those break it.
- It covers first successors. The rest of each list, and the shortcuts, may still need repair, so a
  lookup can be slow or need another attempt. The node that asked waits for as long as it's on its
  way.

A brief cut that the nodes are sure to ride out isn't flagged. But a flag means that a node *may*
drop its successor, and with lucky delays it won't.

## Where repair stops
Left in peace, each node ends up in the same ring as its contact, and as the last 4 of its
successors that fell silent, if they're in one. Every ring gets its lists and shortcuts right. That
can leave two faults, which stay flagged:
- A joiner stays out if its contact has crashed or left, or is stuck outside too.
- A split stays if nobody remembers a live node on the other side.

Repair can take longer than `settle` waits by default.

## How the nodes work
Once a second, a node probes its successor, copies its list, and learns of anyone who has come
between them. If the successor is silent, it probes the rest of its list and then its other peers,
nearest first. It also refreshes one shortcut each second. It joins by having a peer look up its own
identifier, and repeats that every four seconds, which is what merges a split ring.

Each second, a node also hands the entries that it owns to its first N − 1 successors. If it has
another entry that nobody has handed to it for three seconds, it looks that key up, and hands the
entry to the holders that are nearer to the key. It gives up its own copy only if N of those confirm.
So the N nearest nodes that ever take a value keep it until they crash or leave, or a later one comes.
A node that's leaving confirms nothing, and one that confirms a copy while it's giving that up keeps
it. A node whose neighbors keep changing pauses its repair, so a bad network doesn't spread copies.

The nodes' rules begin in src/node.stet, and use no clock or socket. src/simulation.stet runs them,
and src/health.stet judges them. To see who is about to drop a successor, src/forecast.stet runs a
copy of the simulation 1.2s ahead, or 3.4s if a late farewell is on its way.

## How long it takes
These are real times, so they depend on the machine. Unless a row says otherwise, there are 1,000
nodes with the default settings and delays, and any entries are 10,000 in number.

| Job | Time |
|-|-|
| The ring settles. | It takes under a second, or about 40 seconds for 20,000 nodes. |
| A lookup meets long delays and mostly stale shortcuts. | It can take over a minute. |
| The entries are put. | They take about a minute, since the whole ring runs for 50 simulated minutes. After `delay 0ms 0ms`, they take under a second. |
| All the nodes leave, one after another. | They take about 5 seconds. |
| 300 nodes leave, with `copies 20`. | They take about 11 seconds, much as 300 crashes do. |
| The entries go through two minutes of `loss 80`. | It takes about 3 seconds, in under 100MB. |
| They go through a minute of `delay 0ms 3s`. | It takes about 7 seconds, in under 100MB. |
| They go through a minute of `loss 50`, with `copies 20`. | It can take over a minute. |
| They go through two minutes of `delay 1s 1m`. | It can take a minute or more, and over 1GB. |

Simulated time can be long too. If delays don't vary, 500 nodes that join at once in ascending order
need about 7 simulated minutes to settle.

## What's proved, and what's only tested
A proof covers every case, and a test covers only those that it tries. `stet prove` checks the proofs,
and `stet test --scripts` runs the tests.

### Proved of a node
These hold for every state that a node can be in, and every message that it can get.
- **Hops.** Whenever it forwards a lookup, or resends it, that's to a peer strictly closer to the
  key going clockwise, including across zero. While its successor answers, it always decides on an
  owner or a hop. If its first successor is the next live node, any owner that it decides on is the
  right one, even while the ring is broken elsewhere.
- **Successors.** Its list changes only when a peer answers a probe that this node has sent it since
  it last started, and that peer is then first on the list. An answer that the node is still waiting
  for is always taken, unless it's holding out for a nearer peer. The list never becomes empty again.
  Without such an answer, the only new successor that it can take is itself, as a ring of one. That
  it does so only when nobody that it knows answers, or a leaving successor names it as next, is only
  tested.

The next two are proved of the part of a node that keeps entries. It's only tested that the rest of the
node keeps that part intact, and passes its messages in and out unchanged.
- **Entries.** Its store never swaps a value for an earlier one, and nothing that it's handed takes a
  value away. It confirms a value only if it then holds that or a later one. Its store gives a copy up
  only on the word of N nodes that are nearer to the key. That those nodes really confirmed that copy
  is only tested.
- **Leaving.** While it's marked as leaving, it takes and confirms no entries. It never counts itself
  among the N nodes that have to take its own. That it's marked all through a leave, hands on every
  entry, and goes only once N others have confirmed them is only tested.

### Proved of the whole simulation
These hold for any number of nodes, and any history.
- **Owners.** If the same nodes run all through a lookup, each with its right first successor, then
  any owner that the asking node reports is the first live node at or after the key. It doesn't
  matter how stale the other pointers are, or which messages are lost, duplicated, or left over from
  earlier lookups and crashed nodes. The owner that an answer is judged against is the first live
  node too. That an answer does arrive, and in few hops if the shortcuts are right, is only tested.
- **Checks.** `check`, `settle` and the exit code go by one survey. It never calls a ring correct
  unless each live node's first successor is the next live node. If they all are, it flags nothing
  but nodes that are about to drop theirs. Which gap it names for which node, the rings of a split
  and the counts of pointers to repair are only tested.
- **Staying correct.** A correct ring that's *steady* stays correct, given no loss, no cut and every
  delay under 600ms. Through any waits, lookups, puts, gets and leaves in which the node stays, no node
  drops its successor, no lookup names a wrong owner, and each check says correct. That lasts until a
  node starts, joins, leaves or crashes, the network is changed, or the clock nears 10,000 years.

  A ring is steady when no leaving node's farewell is on its way, no node is looking for a new
  successor or waiting to hear from a nearer one, and each has time to resend all that it has asked its
  successor and get a reply. A check can call other rings correct too, by running a copy of the
  simulation ahead, and doesn't tell you when it has. For those, the same promise is only tested.

The proofs don't rule out a panic, or a run that never ends. That the simulation is only asked about
running nodes, and never for a negative wait, is checked at run time. The compiler makes sure that a
run reads no clock, file or randomness beyond its seed, and that a check can't edit the simulation.

### Only tested
The rest is tested with generated joins, leaves, crashes, instant rejoins, losses, delays and
partitions, and on 1,000 nodes.
- The ring, the lists and the shortcuts are repaired once the trouble stops, as far as "Where repair
  stops" says.
- An entry is lost only if N nodes that had it crash, or all that did if there were fewer. In peace,
  the others end up on just their holders, and every get is right.
- Only a crash takes away the newest value that's left of a key.
- Every put and get ends, keeping entries changes no pointer, and the right entries are called latest,
  lost or to repair.
- Every leave ends, and one from a settled ring does all that "Leaving" promises.
- Neither a bad network nor a run of leaves multiplies the copies, or the work of keeping them.
- Nodes that are due to crash together do, and no number in a script causes a panic.
- The right nodes are flagged as about to drop their successors.
- The network loses and duplicates messages as often as you ask.
- Scripts are read and carried out as this page says, and all that's printed is right.
