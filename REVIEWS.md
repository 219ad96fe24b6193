# Reviews

## 2027-01-07, of ef675c4
I found two bugs, and no way to break rules 1 to 12 as README.md words them. In the scripts below,
` / ` stands for a new line.

### What I tried
- 100,000 random scripts from two generators of my own, three quarters with `--retry`. They had crashes
  in every phase, joins, cuts, partitions, loss, repeats and delays of 0 to 1,100 ms. A separate checker
  read the transcripts. Nothing panicked, vanished, came out of order or was delivered twice. Two groups
  were stuck with a running majority, both under rule 7's exception for a lost closing set.
- 40,000 scripts without `--retry` against the program from before the ticket. 13 differed, each starting
  where a left-out member now learns of it sooner, as the settled question would have it.
- The 15 given cases, bad options, a full disk, closed input and output, and the program piped into
  itself. Scripts with a byte order mark, CR LF, tabs, emoji, control characters and the largest numbers.
- 100,000 writes under each kind of network fault, and groups of up to 240.

### Bugs
**1. A member that can send but not receive makes a run of one second take 100.**

    { printf 'members a b c d e\ncut a e\ncut b e\ncut c e\ncut d e\n'
      seq -f 'write a w%g' 100000
      printf 'wait 60000\nheal\n'; } | tmp/main run --log

- Right: a few seconds. README.md gives 100,000 writes among five members "about a second, or five if a
  flush gets stuck", and no flush is stuck here. With `partition e` in place of the four cuts, the run
  prints the very same log in 1.2 s.
- Seen: 100 s. Without the last two lines it takes 21 s, so it grows with the wait. With 20 members and
  20,000 writes, and no wait, it takes 14 s against 1 s.

**2. A run is called settled while a packet that will stop the group is still on its way.** This needs a
delay of more than 10 seconds.

    members ann / join bob / wait 25 / delay 11000 11000 / wait 20 / crash bob / delay 1 5

- Right: `still not settled`. NOTES.md says that the nodes must stay at rest "until the packets on their
  way have arrived". README.md only excuses long delays that are left on, and this script ends them.
- Seen: `settled at 45 ms`, with ann alone in view 1. Add `wait 2000`, and the same run has ann install
  `view 2: ann bob` at about 11 s, and stay stuck for good.

### For the owner to decide
README.md or NOTES.md names each of these, apart from the fourth and the last. I saw them all.

1. **A cut-off member's send can be lost with no warning, even with `--retry`.**
   `members ann bob cy / partition ann / send ann first / write ann second / wait 1000 / heal`. Only ann
   delivers `first`, so it's neither retried nor in doubt, and `--log` doesn't mention it. bob and cy get
   `second` without it, and "every rule held". Should it be listed, or retried?
2. **`--retry` still leaves messages to check by hand** (the open question in NOTES.md). With `--seed 3`,
   `members ann bob cy dee eve / delay 1 1 / write ann x=1 / wait 10 / partition ann bob / send ann hello /
   write ann x=2 / wait 1000 / heal` leaves `hello` in doubt, though nobody delivered it, and retries `x=2`.
   Entering `hello` again then puts it after `x=2`. The same `in doubt` line is used for a message that
   the group does have, and `--log` doesn't show who delivered a send.
3. **Newcomers that crash can stop a healthy group for good.** `members a b c / delay 1 1 / join d /
   join e / join f / wait 32 / crash d / crash e / crash f` leaves a, b and c running, and stuck.
4. **One cut link in a large group holds up a write for 12 seconds.** With members n1 to n50,
   `cut n49 n50 / write n49 x / wait 5000` starts no flush until 12,104 ms, though NOTES.md has a silent
   member suspected after 100 ms. That's longer than a run allows for settling.
5. **A stuck flush costs more the longer the script waits.** README.md's five seconds became 55 with
   `members a b c d e / delay 1 1 / crash e`, the 100,000 writes of bug 1, `crash NAME during accept` for b, c
   and d, and `wait 60000`.
6. **A comment after `members` adds members.** `members a b c # three / crash a / crash b` settles, with
   c, `#` and `three` as the majority.
7. **The settled question changes a little more output than the ticket says.** In the ticket's last case,
   change `send bob x` to `write bob x`. eve has received x but not delivered it, and still passes it on. So
   the group, which used to be stuck, now settles. That looks like a gain.
8. **Large groups cost more than the square that README.md gives.** Two quiet seconds took 0.4 s with 60
   members, 2 s with 120 and 16 s with 240.

## 2027-01-07, a second review, of 94e92dd
The code is as in the review above, so its two bugs stand. I looked at progress, timing and memory, and
found two more.

### What I tried
- 25,000 random scripts that leave their cuts on, to see whether the group comes to rest. That found bug 1.
- Bursts of up to 100,000 writes in groups of 5 to 60, with a crash and with slow packets. That found bug 2.
- 60,000 scripts with joins, crashes in every phase and delays of up to 80 ms. No running node lost its place.
- 6,000 scripts of heavy traffic on the default network. The slowest write took 50 ms, of the 60 allowed.
- 17,000 settled runs, with fixed delays of up to 4 s, each run again with a longer wait. None changed.
- 1,000 groups of 20 to 50 with faults that then end, and five members after ten minutes of heavy loss or
  long delays. All settled. 4,000 members replaced one by one took 5 s, and 5,000 partitions took 1.4 s.
- A script given as a folder, a link, a loop of links, a pipe, an empty file and a name that isn't UTF-8,
  and one cut short at every byte. `generate` with 1 to 27 members, and with 300,000 incidents.

### Bugs
**1. One member with three bad links makes the group change views forever, and is never left out.**

    members a b c d e f / cut c a / cut d a / cut a e / wait 60000

- Right: a view without the bad links, such as `b c d e f`, whose members all hear each other. NOTES.md
  says that "of two members that can't talk to each other, one stays out until they can". If the same
  three links are cut in both directions, or all in one direction, there's just one view change.
- Seen: a new view `a b c d e f` every 720 ms, for as long as the script waits, and then `still not
  settled`. Nobody is excluded, and b is paused, so that it can't multicast, for 520 ms of each 720.
  All 100 seeds that I tried did the same. Views were still changing at the end of 137 of the 25,000 scripts.

**2. A crash during a burst of writes takes gigabytes of memory, on a network that NOTES.md calls sound.**

    { echo members $(seq -f n%g 60); echo 'delay 80 80'; echo 'crash n60'
      seq -f 'write n1 w%g' 5000; } | tmp/main run --log

- Right: about a second and a few hundred MB, for a script of 75 KB. It takes 0.7 s and 250 MB without
  the crash, and 0.8 s and 360 MB with the default delays. README.md says that the timers allow for 80 ms,
  gives figures for 60 members and for 100,000 writes, and has no warning about memory.
- Seen: 9 s and **7.6 GB**. With 20,000 writes, or with 20 members and 100,000, it passed 14 GB within 14 s
  and had printed nothing, so I stopped it. With `delay 1 80`, the 20,000 writes took 9 GB.

### For the owner to decide
NOTES.md or README.md allows the first three, which the review above didn't list. I saw them all.

1. **One crash can stop four running nodes of five for good.** In `members a b c d e / partition d e /
   wait 500 / partition c / wait 500 / crash b / heal / wait 60000`, the view has shrunk to `a b` when b
   crashes. c, d and e then wait forever to join. Should a view be allowed to shrink to two?
2. **A group with a running majority can be stuck for good over one send** (rule 7's lost closing set).
   Take the ticket's last case, add `cut bob eve` before `send bob x`, and drop `send eve y`. Four of view
   2's seven members are running, but cy can never install it. The transcript only says `can't hear a
   majority of its view`, as it does for a partition that a `heal` would mend.
3. **A lossy network is called settled at once.** `members a b c d e / loss 50` prints `settled at 0 ms`.
   With `wait 60000` added, healthy members were excluded under three of six seeds.
4. **Members that can't talk to each other also stay in a view if no majority of it is fully linked.**
   `members a b c d / cut b d / cut b c / cut c d / wait 60000` stays in view 1, though a can talk to everyone.
   That seems fair, but the sentence of NOTES.md in bug 1 makes no exception for it.
