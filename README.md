# flush

flush is a messaging layer for a group of machines, such as the replicas of a service. When a member
fails or joins, the survivors settle all unfinished messages before they agree on a new member list. So
members that go on together have delivered exactly the same messages.

The command runs such a group on a simulated network. You give it a script of messages, crashes and
network faults, and it prints what each member delivered.

## A first run

This script is examples/crash.txt:

```
members ann bob cy
send ann hello
wait 20

# cy crashes halfway through a multicast, so only bob receives it.
crash cy during multicast reaching bob
send cy goodbye
```

Build the program and run the script, from the top of the project:

```
stet build
tmp/main run examples/crash.txt
```

The run prints this:

```
ann
      0 ms  view 1: ann bob cy
      0 ms    from ann: hello
    112 ms    paused
    126 ms    from cy, in the flush: goodbye
    126 ms  view 2: ann bob

bob
      0 ms  view 1: ann bob cy
      3 ms    from ann: hello
     22 ms    from cy: goodbye
    113 ms    paused
    129 ms  view 2: ann bob

cy
      0 ms  view 1: ann bob cy
      1 ms    from ann: hello
     20 ms    from cy: goodbye
     20 ms  crashed during multicast

view 1 to 2: ann bob passed on with 2 messages
settled at 130 ms
every rule held
```

A *view* is an agreed list of who belongs to the group. Here ann never received `goodbye` from cy, but
bob did. So ann delivers it in the *flush*, which is the exchange that ends a view, and both enter view 2
with the same messages. The last line says that an audit of the run found no broken rule. The rules are
numbered in NOTES.md.

## Commands

    tmp/main run examples/leader-crash.txt
    tmp/main run examples/partition.txt --seed 2
    tmp/main run --log examples/writes.txt
    tmp/main run --log --retry examples/writes.txt
    tmp/main generate --seed 7 --members 5 --incidents 4 | tmp/main run
    tmp/main generate --writes | tmp/main run --log

`run` reads a script from a file or from standard input, and prints each member's deliveries view by
view. `--seed` chooses the network's delays and losses, and the same script and seed always print the same.

`generate` prints a random script. With `--writes` it prints the same script, with half of its sends
turned into writes.

`run` exits with 0 if the rules held, even if the group is stuck for lack of a majority, and with 1 if
one broke. Both commands exit with 2 for a bad script or option, and with 3 if output was lost. A reader
that closes the pipe early ends them with 141.

## Scripts

A script has one step on each line, and a line that starts with `#` is a comment. Anywhere else, `#`
is part of a name or a message. Only `wait` takes time. After the last step, the group gets up to 10
simulated seconds to settle. The packets that are on their way as it comes to rest must arrive by then.

| Step | Meaning |
|-|-|
| `members NAME...` | The first view. This comes first. |
| `send NAME TEXT` | Multicasts the rest of the line, as soon as that node can. |
| `write NAME TEXT` | The same, as a write. |
| `wait MS` | Lets time pass. |
| `join NAME` | Starts a new node, which asks to join. |
| `crash NAME` | Stops a node for good. |
| `crash NAME during PHASE [reaching NAME...]` | Stops it when it next gets to `multicast`, `pause`, `report`, `propose`, `accept` or `install`. What it's then sending reaches only the listed nodes. A `multicast` is a send or a write. Only a leader sends `pause` and `propose`, and the first live member usually leads. |
| `partition NAME...` | Separates these nodes from all others. |
| `cut FROM TO` | Drops packets in one direction. |
| `heal` | Ends all partitions and cuts. |
| `loss PERCENT`, `duplicate PERCENT` | Loses or repeats packets at random. Both start at 0. |
| `delay LOW_MS HIGH_MS` | Each packet takes a random time in this range, at first 1 to 5 ms. The timers allow for up to 80. |

## Sends, writes and messages in doubt

There are two kinds of message. A *send* is delivered as soon as it arrives in its sender's order. A
*write* also has a place, `VIEW.N`, that's the same at every node, and nobody delivers it until the
group can no longer lose it. The transcript shows one as `write 2.1 from ann: TEXT`.

A message that its sender multicast but never delivered is *in doubt*, since the group may or may not
have it. A node lists those when it's excluded from the group, or at the end.

`run --log` replaces the transcript with a list of the writes by place, and who delivered each. Then
come the messages that are in doubt or were never sent. This is the log of examples/writes.txt:

    1.1 from ann, at ann bob cy dee eve: x=1
    1.2 from dee, at ann bob cy dee eve: x=2
    1.3 from dee, at cy dee eve: x=4
    3.1 from bob, at ann bob cy dee eve: x=5
    ann in doubt: x=3
    settled
    every rule held

With `run --retry`, a node that learns that it's left out multicasts its messages in doubt again once it
has rejoined, in order and ahead of any that it's holding. The transcript says `retrying: TEXT` for
each, and the log above then has `x=3` in view 3. A message that another node may have delivered isn't
retried, since it would be delivered twice. It's still listed as in doubt, so look for it in the log or
the transcript before you enter it again. NOTES.md says just which those are.

## How it works

Members multicast freely within a view. When someone fails or joins, one member leads a flush:

1. It asks everyone to **pause**. Each stops delivering, and **reports** its unfinished messages.
2. With reports from a majority, it **proposes** the next view and the *closing set*, which is the
   messages that every survivor must deliver first.
3. Once a majority **accepts**, the survivors deliver what they lack and **install** that view.

If the leader crashes, another takes over, and keeps any proposal that may have been agreed, as in Paxos.

Senders stamp their messages from a logical clock, and writes go in the order of their stamps. Every
member sends every other a heartbeat each 10 ms. A write waits until the heartbeats show that every
member has all that will ever come before it, or else until the flush.

A link is *bad* if one of its ends can't hear the other, as after a `cut`. That costs one of them its
place until the link is mended. Heartbeats say whom their sender can't hear, so a leader can leave out an
end of a link that isn't its own.

## Limits

### Cut links
- Whatever links stay cut, the views stop changing. If one member is at an end of every cut link, and
  the rest of the current view are a majority of it, the group goes on in a view whose members all hear
  each other.
- **Other patterns may leave the group stuck until a `heal`.** So may one member's links that are cut
  one by one, if that first shrinks the view to two.
- A group of three or more gets past a single cut link within a second, by installing a view without one
  of its ends. That assumes the default delays, no other fault and **no joins**. With a join every 300 ms,
  both ends stayed in until the joins stopped, and writes waited up to 430 ms.

### Time and memory
- A run's cost grows faster than the square of the group. Two quiet simulated seconds took 0.3 s with 60
  members, 1.5 s with 120 and 9.7 s with 240. Five take about a second with 60, and half a minute with 200.
- A script of 100,000 writes among five members takes about a second.
- Messages that are held up add nothing to the cost of waiting, even in a stuck flush.
- With delays of up to 80 ms, a burst with a crash takes at most about three times the time and memory
  that it takes with the default delays.
- Nodes that wait to join a stuck group keep asking, so a generated script of thousands of incidents
  takes minutes, even if the group was stuck early on.

## What's proved

These parts of rules 1 to 6, 8 and 9 of NOTES.md are proved of what the real `node` code tells its
application. They hold for any mix of sends and writes, and any number of nodes and views, with any joins,
crashes, timing and competing leaders, and with packets lost, repeated or reordered in any way.

1. Two nodes that both install a view and the next one deliver the same messages in between. So each
   has delivered all of the closing set before it installs the next view.
2. Within a view, a node delivers each sender's messages in order, from the first, with none skipped,
   repeated, made up or changed to the other kind. But if the sender is left out, the group may miss its
   last messages of that view, and still get the ones that it sends after it rejoins.
3. Everyone who installs a view has the same list for it. A node only installs a view that lists it,
   and never goes back to an earlier one.
4. Every view after the first is the one that the view before decided on. A majority of that view
   accepted it on one ballot, and a majority of that view is in it.
5. A node delivers nothing while it's outside the group, and nothing from a view that it didn't
   install. It isn't even sent the messages or the closing set of a view that doesn't list it. A held or
   retried message belongs to the view in which it goes out, so a newcomer may get one from before its `join`.
6. If the next view lists a sender, every node that passes on to it has delivered all that the sender
   multicast in the last one.

These two are about writes:

8. A node delivers a view's writes at that view's places, from 1, skipping none. Any two nodes have the
   same sender and text at each place that both have reached, whatever becomes of them. With rule 2,
   that makes it the same write, and gives no write a second place.
9. A node that installs a view and the next one has delivered every write that any node delivers in
   the first of them.

These proofs count a retried message as a new one. So with `--retry`, it's only partly proved that no
message is delivered twice (rule 2) and that no write gets a second place (rule 8). When a member is left
out, the next view records how many of its messages were kept, and the member works out from that which
ones were lost. It's proved that, given that record, nobody delivers one of those lost messages in the
view that the member left. It's only tested that the member gets the right record, even many views later,
and retries just those messages. The audit also checks the result on every run.

Rule 13, on cut links, is mostly only tested. What's proved is the function that chooses survivors from
the members that reported. It never chooses the whole view if it's given a bad link in it, and it chooses
all who reported if it's given none. Finding the bad links, and that a leader uses that choice, are only
tested.

It's also proved that a member has always delivered its own messages of the view, up to the first write
that it's still waiting for. And `run`, with or without `--log`, exits with 1 if the audit finds a broken
rule and with 0 if it finds none, unless it exits with 3.

## Where the proofs stop

- They assume that no packet is forged or altered, that no two nodes have the same name, and that the
  founders are given the same first view, with nobody in it twice.
- They end at the effects that a node returns. Its host has to carry those out in order.
- They're about calls that return, so they don't rule out a panic. That includes one in `safety/`,
  whose records of each view could hide a run from the proofs by panicking on it.
- They say that nothing wrong happens, and not that anything happens. A node that ignored every packet
  would keep these rules, and so would one that put off every write until the flush.
- They don't say who deserves a place. A view that dropped a healthy minority, with its unfinished
  messages, or that listed a node that never asked to join, would keep them too.

## What's checked on every run

The audit checks rules 1 to 6, 8 and 9 against the run's histories, with none of the nodes' logic. For
rules 2 and 8, that includes that no node delivered a message in the view that it was retried from. The
line "every rule held" means those eight. The audit doesn't judge whether a group that's "still not
settled" should have been.

## What's only tested

The tests check each of these statements, and none of them is proved.

- The group gets going again, and has then delivered all that was sent in its last view (rule 7).
  Generated scripts, including ones that crash most of a growing group, have to settle exactly when
  the rule gives them no excuse.
- With the default delays and no fault or flush, every member delivers a write within 60 ms, even if the
  others send nothing. A group of one delivers it at once.
- Other senders' writes don't hold up a send at its receivers.
- No message vanishes, retried ones keep their order and kind and go ahead of later ones, and nothing is
  multicast again without `--retry` (rules 10 and 11).
- A node retries all that it can know to be lost. One that retried nothing would pass the proofs.
- On a sound network, only a crash costs a member its place (rule 12).
- A node that has stopped asking to join isn't proposed.
- With links cut at random, the views stop changing, and the group gets past one member's bad links
  (rule 13). It gets past a single one within a second, on the terms given under Limits.
- A run is only called "settled" once its last faults have taken effect, and its slowest packets have
  arrived. Random loss or long random delays that are left on could still unsettle it later.
- Bursts on a slow network and long waits take no more time than Limits says, which test/cost.sh checks.
  Their memory is only measured by hand.
- The timers and the "other rules" are as NOTES.md gives them.
- Nothing panics, in the program or in `safety/`, and the nodes of the proofs really do get through
  writes, flushes and joins.
- The simulator does what a script says, including whom a crash reaches in each phase, and the audit
  catches each kind of broken rule.
- The script reader, the output and the exit codes 2, 3 and 141 are as this page describes them.

## The code

The modules are in src/, and only `main` does any input or output.

- `view`, `message`, `stream`, `channel`, `queue`, `order`, `flush`, `agreement` and `member` are one
  member's rules for one view.
- `detector` guesses who has failed, and `links` finds bad links and chooses whom to leave out for them.
- `session` adds timers, and `node` passes from view to view. A host calls a node's `tick`, `receive`
  and `multicast`, and carries out the effects that it gets back. An `excluded` event says how many of
  the node's last messages are lost, and so are safe to multicast again.
- `simulation` keeps the clock, and runs a `script` on a `network`. Each `host` has a node, an
  `application` that holds and retries messages, and a `tripwire` for a crash during a phase, and it
  records a `history`. `settling` judges when the run is over.
- `syntax` reads and writes scripts, `chaos` makes them up, `audit` checks the histories, and `transcript`
  prints them. `seeds` gives each kind of random choice a stream of its own.
- `safety/` is only for the proofs. `group` covers the members of one view, and `cluster` covers nodes
  from view to view. Start at `safety/cluster/rules.stet`, which states the rules.

`stet prove` checks the proofs, and `stet test --scripts` runs the tests.

- A module's own tests are beside it, so those of `order` are in order.tests.
- Tests of whole runs go by topic, in the .tests files `crashes`, `membership`, `writes`, `doubt`, `retry`,
  `cuts` and `recovery`.
- The tests share four files of helpers. `samples` has messages, `runs` names nodes and sums up runs,
  `command` runs the real command, and `checks` has `check_recovery`, which judges a whole run.
- The scripts in test/ try the built program, on large inputs too.
