# Reviews
Bugs 1 to 6 below have been fixed, and so has repair erasing the last older value of a lost entry.
The other points for the owner still stand.

## 2027-01-06, after `leave` was added

### Bugs, worst first

**1. A leave from a settled ring can break it, if the predecessor once left and joined again.**

    start 10
    join 60 120 200 via 10
    wait 30100ms
    delay 20s 20s
    leave 60
    delay 10ms 50ms
    join 60 via 10
    wait 18850ms
    settle
    leave 120
    wait 500ms
    check
    lookup 100 from 60

The check should say correct, and the lookup should name 200, by the ticket's rule 1 (rule 13 in
NOTES.md). The ring has just been called settled, the delays have been the usual ones for 18s, and
60 has been probing 120 every second. The program prints:

    [50.150s] settled after 0s: the ring of 4 nodes is correct
    [50.150s] leave 120
         +67ms  120 has left
    [50.717s] check: the ring of 3 nodes is BROKEN, with 3 successor lists and 8 shortcuts to repair
      GAP: 60 points to 120, which has left
    [50.717s] lookup 100 from 60
          +0ms  60 names its successor 120, as 100 is in (60, 120]
          +0ms  owner 120 after 0 hops: WRONG, the first live node is 200

The check is BROKEN with each seed from 1 to 20. It's also BROKEN with `wait 20s` in place of
`wait 18850ms`, when no slow message is still on its way to count as "other trouble". With `wait 18s`
it's correct. Drawn scripts showed the same with an earlier `delay 0ms 2s`, but not with delays of 1s
or less. The ring above settles again in 3s.

**2. With many copies, a run of leaves takes minutes.** This prints the script:

    python3 -c '
    ids = [i * 2654435761 % 2**32 for i in range(1, 1000)]
    print("bits 32\nsuccessors 20\ncopies 20\nstart 0")
    print("join", *ids, "via 0\nsettle\ndelay 0ms 0ms")
    for i in range(10000): print("put", i * 429496, "w from 0")
    print("delay 10ms 50ms")
    for id in ids[:300]: print("leave", id)
    print("check\nsettle")'

It should take seconds. README.md says that all of 1,000 nodes can leave in about 5s, and doesn't say
that this depends on `copies`. Crashing the same 300 nodes, 200ms apart, takes 18s and 180MB. The
leaves took 239s and 594MB, with other runs going at the same time. They all succeed, and the ring
settles. 30 leaves took 32s, and 100 took 91s. With `successors` and `copies` both 3, 900 leaves took
2.5s, and with both 8, 34s.

**3. A leave panics if `copies` is over 2^56.** Few would write this, but the limits allow it:

    successors 99999999999999999
    copies 99999999999999999
    start 10
    put 1 a from 10
    leave 10

It should print `FAILED: 10 stays, as its entries need …` and exit with 0, as it does when both
numbers are 2^56. The put works, and then the program exits with 101 and
`stopped: Where at src/directory.stet:72 (not a valid Size)`.

### For the owner to decide
README.md or NOTES.md allows each of these, but each could hurt. All were seen. A `;` stands for a new
line, and RING for `start 10; join 60 120 200 via 10; settle`.

- **A silent predecessor can keep a node from leaving,** though the ticket says that it doesn't.
  `start 10; join 60 120 via 10; settle; put 100 ann from 10; partition 60; leave 120` fails, since
  60 is needed as an heir. That ring has more nodes than `copies`, so the open question in NOTES.md
  doesn't cover it.
- **A leave can strand a joiner for good,** with no crash or loss. After
  `RING; join 90 via 120; leave 120; settle`, 90 is still joining. A hasty rolling restart strands both
  nodes: `RING; leave 120; join 120 via 200; leave 200; join 200 via 120; settle`. It's flagged.
- **Leaves can make a split last for good,** with no crash. This one is flagged too:
  `start 10; join 60 via 10; settle; partition 60 70; wait 10s; join 20 via 10; join 70 via 60;
  wait 10s; leave 10; leave 60; heal; settle`.
- **A get straight after a leave can stall for 5s,** which is longer than the 2.3s that the ticket
  holds against a crash: `RING; put 100 ann from 10; leave 120; get 100 from 60`. Its answer is right.
- **A leave can report an entry as handed on when its only heir has already crashed.**
  `copies 1; RING; put 100 ann from 10; crash 200 in 50ms; leave 120; entries` says `handing on 1 entry`
  at +148ms, and the entry is LOST. Had 120 stayed, it would still have it.
- **A failed put can replace the value.** After
  `RING; put 100 ann from 10; crash 60 in 5ms; put 100 bob from 60; settle`, every holder has `bob`.
- **The exit code is 0 with every node gone and every entry lost:**
  `start 10; put 1 a from 10; crash 10`.

### What was tried, with no other bug found
Drawn scripts ran on the built program, with up to 11 nodes and varied `bits`, `successors`, `copies`
and seeds:
- 94,000 had a leave from a ring that had just settled after trouble, and then checks and gets.
- 115,000 looked for a ring that's called correct and then breaks, 50,000 of them after a leave and
  an instant rejoin.
- 37,000 had leaves, joins, puts, loss, duplicates, delays and cuts, but no crash. None lost an entry.
- 25,000 had crashes too, some during a leave. Each ended, printed the same with a `check` before every
  command, and settled, apart from stranded joiners and splits. No split parted a node from its contact.
- 46,000 had leaves one straight after another, and all settled.
- 60,000 with no `leave` printed the same as on the build from before the ticket.

By hand: circles of 1 and 64 bits, the end of the clock, a joiner that leaves, a leave with total loss,
odd words, a byte order mark, CR LF, an empty script, a folder, a full disk and the program's own
output as a script. At size: 900 of 1,000 nodes leaving in three orders, a rolling restart of 999, a
leave during a join of 5,000, and a leave from a ring with 100,000 entries. On 200 nodes with
`successors 199`, `copies 150` and 2,000 entries, a script with one leave or one crash was stopped
after 4 minutes. That isn't counted as a bug, since it takes 77s with neither.

## 2027-01-06, a second look

This one looked at entries on a bad network at full size, lost entries, rings of more than 11 nodes,
and whether the printed reports agree. The code hasn't changed, so the three bugs above still stand.
`;` and RING are used as above. Up to four timed runs shared four cores.

### Bugs, worst first

**4. With 10,000 entries on 1,000 nodes, a short spell of bad network takes minutes and gigabytes.**
The ticket for entries asks for that size. `copies` and `successors` are left at their defaults.
This prints the script:

    python3 -c '
    ids = [i * 2654435761 % 2**32 for i in range(1, 1000)]
    print("bits 32\nstart 0")
    print("join", *ids, "via 0\nsettle\ndelay 0ms 0ms")
    for i in range(10000): print("put", i * 429496, "w from 0")
    print("delay 10ms 50ms")
    print("loss 80\nwait 2m\nloss 0\nsettle")'

It should take seconds, as it does with just the entries or just the trouble. Seeing whether entries
survive trouble is what they're for, and README.md warns of no such cost. With each of these in the
last `print`:

| Ending | With the puts | Without them |
|-|-|-|
| `wait 2m` | 4s, 36MB | |
| `loss 60; wait 2m; loss 0; settle` | 97s, 281MB | |
| `loss 80; wait 2m; loss 0; settle` | 253s, 3.4GB | 3s, 15MB |
| `delay 0ms 3s; wait 30s` | 26s, 732MB | |
| `delay 0ms 3s; wait 1m` | stopped at 122s and 4.3GB | 9s, 38MB |

A minute into `loss 80`, `entries` lists 3.7 million copies, where 20,000 are wanted. Both runs with
loss do settle, with nothing lost. On other identifiers, `delay 1s 1m; wait 2m` had reached 13.9GB
when it was stopped after 150s. Delays that long are slow with no entries too: that run was stopped
at 100s and 1.3GB.

**5. Growing a ring that has entries takes minutes if delays are near 600ms.** There's no loss, cut
or crash here, and every delay is within the limit of README.md's promise:

    python3 -c '
    ids = [i * 2654435761 % 2**32 for i in range(1, 1000)]
    print("bits 32\nstart 0\ndelay 0ms 0ms")
    for i in range(10000): print("put", i * 429496, "w from 0")
    print("delay 400ms 599ms\njoin", *ids, "via 0\nsettle")'

It should take seconds. It takes 1.4s and 38MB with the usual delays, and 9s and 49MB without the
puts. The program took 183s and 766MB for 57 simulated seconds, and then said that the ring had
settled.

**6. A leave can erase an entry that it says it handed on, and make a right get wrong.**

    copies 1
    start 10
    join 60 120 200 via 10
    settle
    put 100 ann from 10
    partition 120
    wait 10s
    put 100 bob from 10
    put 100 ann from 10
    join 110 via 10
    wait 10s
    crash 110
    heal
    wait 1m
    settle
    get 100 from 60
    leave 120
    wait 500ms
    get 100 from 60

The crash loses the last put, but 120 still has the first `ann`. The ring is settled, and has had a
minute's peace. So by the ticket's rule 1 (rule 13 in NOTES.md), the second get should end with
`200 has ann: right`. With each seed from 1 to 20, the last three commands end with:

    120 has ann: right
    120 has left, handing on 1 entry
    200 has no entry: WRONG, the latest is ann

No node has a value for the key after that. Without the second `put 100 ann`, the leave erases the
last surviving value just the same: `100 = bob, LOST, older on 120` becomes `100 = bob, LOST`.

### For the owner to decide
- **Repair too can erase the last older value of a lost entry,** though its node never stops. After
  `copies 1; RING; put 100 ann from 10; partition 120; wait 10s; join 115 via 10; wait 10s;
  put 100 bob from 10; join 110 via 10; wait 10s; crash 110`, `entries` says `LOST, older on 120`.
  After `heal; wait 1m` it says just `LOST`. NOTES.md says that nodes go on repairing such a value,
  but also that a node that has given up a copy refuses earlier ones. Here those two rules conflict.
- **A `partition` can mend an earlier cut,** with no `heal`. After
  `RING; partition 60; partition 120; wait 10s; partition 60 120; wait 30s`, 60 and 120 are a ring of
  two. Neither README.md nor NOTES.md says how cuts combine.
- **`settle` and the exit code ignore a crash that's due now.** `RING; crash 120 in 0ms; settle` says
  that the ring of 4 nodes is correct, and exits with 0. With `wait 0s` in place of that `settle`, it's
  BROKEN and exits with 1. README.md does say that a scheduled crash isn't flagged.

### What was tried, with no other bug found
55,200 drawn scripts ran on the built program, 5,000 of them with 15 to 90 identifiers. Those were
spread out, bunched around zero or next to powers of two, on circles of 2 to 64 bits. The scripts had
joins, second starts, leaves, crashes, puts, gets, overlapping cuts, loss, duplicates and delays of up
to 30s. A separate program read just their output:
- It worked out each hop's distances and each lookup's verdict. From `show` and `entries`, it worked
  out which nodes have gaps, the rings of a split, and all four counts of a check. All agreed.
- No ring that was called correct on a calm network went on to a wrong lookup or a BROKEN check.
- In peace, each node ended in its contact's ring, if that was in one, and each ring had its lists and
  shortcuts right. Where one ring was left, each entry that wasn't lost was on just its holders.

On 1,000 nodes with 10,000 entries, each of these took 16s or less: a split into ten, 900 crashes, 300
crashes with delays of 599ms, 50% loss with every message duplicated, joins in ascending order, in
descending order and in a chain, every key on one owner, and 1,000 checks. An idle hour took 103s, in
line with README.md.

By hand: 28 ways to write a time, huge delays, odd numbers and percentages, values that look like
keywords, and odd arguments. A lone CR doesn't end a line, so a script with only those line ends that
begins with a comment runs as an empty one.
