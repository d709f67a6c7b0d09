# Reviews

## 2027-01-06, after `leave` was added

### Bugs, worst first

**1. A leave from a settled ring can break it, if the predecessor once left and joined again.**

    start 10
    join 60 120 200 via 10
    wait 30100ms
    delay 20s 20s
    leave 60
    delay 10ms 50ms
    join 60 via 10
    wait 18850ms
    settle
    leave 120
    wait 500ms
    check
    lookup 100 from 60

The check should say correct, and the lookup should name 200, by the ticket's rule 1 (rule 13 in
NOTES.md). The ring has just been called settled, the delays have been the usual ones for 18s, and
60 has been probing 120 every second. The program prints:

    [50.150s] settled after 0s: the ring of 4 nodes is correct
    [50.150s] leave 120
         +67ms  120 has left
    [50.717s] check: the ring of 3 nodes is BROKEN, with 3 successor lists and 8 shortcuts to repair
      GAP: 60 points to 120, which has left
    [50.717s] lookup 100 from 60
          +0ms  60 names its successor 120, as 100 is in (60, 120]
          +0ms  owner 120 after 0 hops: WRONG, the first live node is 200

The check is BROKEN with each seed from 1 to 20. It's also BROKEN with `wait 20s` in place of
`wait 18850ms`, when no slow message is still on its way to count as "other trouble". With `wait 18s`
it's correct. Drawn scripts showed the same with an earlier `delay 0ms 2s`, but not with delays of 1s
or less. The ring above settles again in 3s.

**2. With many copies, a run of leaves takes minutes.** This prints the script:

    python3 -c '
    ids = [i * 2654435761 % 2**32 for i in range(1, 1000)]
    print("bits 32\nsuccessors 20\ncopies 20\nstart 0")
    print("join", *ids, "via 0\nsettle\ndelay 0ms 0ms")
    for i in range(10000): print("put", i * 429496, "w from 0")
    print("delay 10ms 50ms")
    for id in ids[:300]: print("leave", id)
    print("check\nsettle")'

It should take seconds. README.md says that all of 1,000 nodes can leave in about 5s, and doesn't say
that this depends on `copies`. Crashing the same 300 nodes, 200ms apart, takes 18s and 180MB. The
leaves took 239s and 594MB, with other runs going at the same time. They all succeed, and the ring
settles. 30 leaves took 32s, and 100 took 91s. With `successors` and `copies` both 3, 900 leaves took
2.5s, and with both 8, 34s.

**3. A leave panics if `copies` is over 2^56.** Few would write this, but the limits allow it:

    successors 99999999999999999
    copies 99999999999999999
    start 10
    put 1 a from 10
    leave 10

It should print `FAILED: 10 stays, as its entries need …` and exit with 0, as it does when both
numbers are 2^56. The put works, and then the program exits with 101 and
`stopped: Where at src/directory.stet:72 (not a valid Size)`.

### For the owner to decide
README.md or NOTES.md allows each of these, but each could hurt. All were seen. A `;` stands for a new
line, and RING for `start 10; join 60 120 200 via 10; settle`.

- **A silent predecessor can keep a node from leaving,** though the ticket says that it doesn't.
  `start 10; join 60 120 via 10; settle; put 100 ann from 10; partition 60; leave 120` fails, since
  60 is needed as an heir. That ring has more nodes than `copies`, so the open question in NOTES.md
  doesn't cover it.
- **A leave can strand a joiner for good,** with no crash or loss. After
  `RING; join 90 via 120; leave 120; settle`, 90 is still joining. A hasty rolling restart strands both
  nodes: `RING; leave 120; join 120 via 200; leave 200; join 200 via 120; settle`. It's flagged.
- **Leaves can make a split last for good,** with no crash. This one is flagged too:
  `start 10; join 60 via 10; settle; partition 60 70; wait 10s; join 20 via 10; join 70 via 60;
  wait 10s; leave 10; leave 60; heal; settle`.
- **A get straight after a leave can stall for 5s,** which is longer than the 2.3s that the ticket
  holds against a crash: `RING; put 100 ann from 10; leave 120; get 100 from 60`. Its answer is right.
- **A leave can report an entry as handed on when its only heir has already crashed.**
  `copies 1; RING; put 100 ann from 10; crash 200 in 50ms; leave 120; entries` says `handing on 1 entry`
  at +148ms, and the entry is LOST. Had 120 stayed, it would still have it.
- **A failed put can replace the value.** After
  `RING; put 100 ann from 10; crash 60 in 5ms; put 100 bob from 60; settle`, every holder has `bob`.
- **The exit code is 0 with every node gone and every entry lost:**
  `start 10; put 1 a from 10; crash 10`.

### What was tried, with no other bug found
Drawn scripts ran on the built program, with up to 11 nodes and varied `bits`, `successors`, `copies`
and seeds:
- 94,000 had a leave from a ring that had just settled after trouble, and then checks and gets.
- 115,000 looked for a ring that's called correct and then breaks, 50,000 of them after a leave and
  an instant rejoin.
- 37,000 had leaves, joins, puts, loss, duplicates, delays and cuts, but no crash. None lost an entry.
- 25,000 had crashes too, some during a leave. Each ended, printed the same with a `check` before every
  command, and settled, apart from stranded joiners and splits. No split parted a node from its contact.
- 46,000 had leaves one straight after another, and all settled.
- 60,000 with no `leave` printed the same as on the build from before the ticket.

By hand: circles of 1 and 64 bits, the end of the clock, a joiner that leaves, a leave with total loss,
odd words, a byte order mark, CR LF, an empty script, a folder, a full disk and the program's own
output as a script. At size: 900 of 1,000 nodes leaving in three orders, a rolling restart of 999, a
leave during a join of 5,000, and a leave from a ring with 100,000 entries. On 200 nodes with
`successors 199`, `copies 150` and 2,000 entries, a script with one leave or one crash was stopped
after 4 minutes. That isn't counted as a bug, since it takes 77s with neither.
