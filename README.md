# flush

Group messaging in which the surviving members settle all unfinished messages before they agree on
a new member list, with a simulated network and a command that drives it.

Members multicast freely within a *view*, which is an agreed list of who belongs. When someone fails
or joins, one member leads a *flush*:

1. It asks everyone to **pause**. Each stops delivering, and **reports** its unfinished messages.
2. With reports from a majority, it **proposes** the closing set of messages and the next view.
3. Once a majority **accepts**, the survivors deliver what they lack and **install** that view.

If the leader crashes, another takes over, and keeps any proposal that may have been agreed (Paxos).

A cut link costs one of its ends its place until it's mended. Heartbeats say whom their sender can't
hear, so a leader can leave out an end of a link that isn't its own. Whatever links stay cut, the views
stop changing. If one member is at an end of every cut link, and the rest of its view are a majority,
the group goes on in a view whose members all hear each other. **Other patterns may leave it stuck until
a `heal`.** So may one member's links that are cut one by one, if that first shrinks the view to two.

There are two kinds of message. A *send* is delivered as soon as it arrives in its sender's order. A
*write* also has a place, `VIEW.N`, that's the same at every node, and nobody delivers it until the
group can no longer lose it. Senders stamp their messages from a logical clock, and writes go in the
order of their stamps. A write waits until the heartbeats show that every member has all that will
ever come before it, or else until the flush.

## Running it

    stet build
    tmp/main run examples/leader-crash.txt
    tmp/main run examples/partition.txt --seed 2
    tmp/main run --log examples/writes.txt
    tmp/main run --log --retry examples/writes.txt
    tmp/main generate --seed 7 --members 5 --incidents 4 | tmp/main run
    tmp/main generate --writes | tmp/main run --log

`run` prints each member's deliveries view by view. The same script and seed always print the same.
This is part of the first example, in which eve's last message reached only dee:

    bob
          0 ms  view 1: ann bob cy dee eve
          0 ms    from bob: hello
        125 ms    paused
        392 ms    from eve, in the flush: last words
        392 ms  view 2: ann bob cy dee

A write shows as `write 2.1 from ann: TEXT`. A message that its sender multicast but never delivered is
*in doubt*, since the group may or may not have it. A node lists those when it's excluded, or at the end.

`run --log` replaces the transcript with a list of the writes by place, and who delivered each. Then
come the messages that are in doubt or were never sent. This is the log of examples/writes.txt:

    1.1 from ann, at ann bob cy dee eve: x=1
    1.2 from dee, at ann bob cy dee eve: x=2
    1.3 from dee, at cy dee eve: x=4
    3.1 from bob, at ann bob cy dee eve: x=5
    ann in doubt: x=3
    settled
    every rule held

With `run --retry`, a node that learns that it's left out multicasts its messages in doubt again once it
has rejoined, in order and ahead of any that it's holding. The transcript says `retrying: TEXT` for
each, and the log above has `x=3` in view 3. A message that another node may have delivered isn't
retried, since it would be delivered twice. It's still listed as in doubt, so look for it in the log or
the transcript before you enter it again. NOTES.md says just which those are.

`generate --writes` prints the same script as `generate`, with half of its sends turned into writes.

Every run is audited against the rules. It exits with 0 if they held, even if the group is stuck for
lack of a majority, 1 if one broke, 2 for a bad script or option, and 3 if output was lost. A reader
that closes the pipe early ends it with 141.

## Scripts

A script has one step on each line, and a line that starts with `#` is a comment. Anywhere else, `#`
is part of a name or a message. Only `wait` takes time. After the last step, the group gets up to 10
simulated seconds to settle. The packets that are on their way as it comes to rest must arrive by then.

| Step | Meaning |
|-|-|
| `members NAME...` | The first view. This comes first. |
| `send NAME TEXT` | Multicasts the rest of the line, as soon as that node can. |
| `write NAME TEXT` | The same, as a write. |
| `wait MS` | Lets time pass. |
| `join NAME` | Starts a new node, which asks to join. |
| `crash NAME` | Stops a node for good. |
| `crash NAME during PHASE [reaching NAME...]` | Stops it when it next gets to `multicast`, `pause`, `report`, `propose`, `accept` or `install`. What it's then sending reaches only the listed nodes. A `multicast` is a send or a write. Only a leader sends `pause` and `propose`, and the first live member usually leads. |
| `partition NAME...` | Separates these nodes from all others. |
| `cut FROM TO` | Drops packets in one direction. |
| `heal` | Ends all partitions and cuts. |
| `loss PERCENT`, `duplicate PERCENT` | Loses or repeats packets at random. Both start at 0. |
| `delay LOW_MS HIGH_MS` | Each packet takes a random time in this range, at first 1 to 5 ms. The timers allow for up to 80. |

Every member sends every other a heartbeat each 10 ms, so a run's cost grows with the square of the
group. Five simulated seconds take about a real one with 60 members, and half a minute with 200.
A script of 100,000 writes among five members takes about a second, and messages that are held up add
nothing to the cost of waiting, even in a stuck flush. With delays of up to 80 ms, a burst with a crash
takes at most about three times the time and memory that it takes with the default ones.
Nodes that wait to join a stuck group keep knocking, so a generated script of thousands of incidents
takes minutes, even if the group was stuck early on.

## The code

Only `main` does any input or output.

- `message`, `stream`, `channel`, `queue`, `order`, `flush`, `agreement` and `member` are one member's
  rules for one view.
- `detector` guesses who has failed, and `links` finds bad links and chooses whom to leave out for them.
- `session` adds timers, and `node` passes from view to view. A host calls a node's `tick`, `receive`
  and `multicast`, and carries out the effects that it gets back. An `excluded` event says how many of
  the node's last messages are lost, and so are safe to multicast again.
- `network`, `simulation`, `audit`, `chaos`, `syntax` and `transcript` make up the command.
- `safety/` is only for the proofs. `group` covers the members of one view, and `cluster` covers nodes
  from view to view. Start at `safety/cluster/rules.stet`, which states the rules.

## What's proved

These parts of rules 1 to 6, 8 and 9 of NOTES.md are proved of what the real `node` code tells its
application. They hold for any mix of sends and writes, and any number of nodes and views, with any joins,
crashes, timing and competing leaders, and with packets lost, repeated or reordered in any way.

1. Two nodes that both install a view and the next one deliver the same messages in between. So each
   has delivered all of the closing set before it installs the next view.
2. Within a view, a node delivers each sender's messages in order, from the first, with none skipped,
   repeated, made up or changed to the other kind. But if the sender is left out, the group may miss its
   last messages of that view, and still get the ones that it sends after it rejoins.
3. Everyone who installs a view has the same list for it. A node only installs a view that lists it,
   and never goes back to an earlier one.
4. Every view after the first is the one that the view before decided on. A majority of that view
   accepted it on one ballot, and a majority of that view is in it.
5. A node delivers nothing while it's outside the group, and nothing from a view that it didn't
   install. It isn't even sent the messages or the closing set of a view that doesn't list it. A held or
   retried message belongs to the view in which it goes out, so a newcomer may get one from before its `join`.
6. If the next view lists a sender, every node that passes on to it has delivered all that the sender
   multicast in the last one.

For writes:

8. A node delivers a view's writes at that view's places, from 1, skipping none. Any two nodes have the
   same sender and text at each place that both have reached, whatever becomes of them. With rule 2,
   that makes it the same write, and gives no write a second place.
9. A node that installs a view and the next one has delivered every write that any node delivers in
   the first of them.

These proofs count a retried message as a new one. So with `--retry`, it's only partly proved that no
message is delivered twice (rule 2) and that no write gets a second place (rule 8). When a member is left
out, the next view records how many of its messages were kept, and the member works out from that which
ones were lost.

- Proved: given that record, nobody delivers one of those lost messages in the view that the member left.
- Only tested: that the member gets the right record, even many views later, and retries just those
  messages. The audit also checks the result on every run.

Rule 13 is mostly only tested. What's proved is the function that chooses survivors from the members that
reported. It never chooses the whole view if it's given a bad link in it, and it chooses all who reported
if it's given none. Finding the bad links, and that a leader uses that choice, are only tested.

It's also proved that a member has always delivered its own messages of the view, up to the first write
that it's still waiting for. And `run`, with or without `--log`, exits with 1 if the audit finds a broken
rule and with 0 if it finds none, unless it exits with 3.

## Where the proofs stop

- They assume that no packet is forged or altered, that no two nodes have the same name, and that the
  founders are given the same first view, with nobody in it twice.
- They end at the effects that a node returns. Its host has to carry those out in order.
- They're about calls that return, so they don't rule out a panic. That includes one in `safety/`,
  whose records of each view could hide a run from the proofs by panicking on it.
- They say that nothing wrong happens, and not that anything happens. A node that ignored every packet
  would keep these rules, and so would one that put off every write until the flush.
- They don't say who deserves a place. A view that dropped a healthy minority, with its unfinished
  messages, or that listed a node that never asked to join, would keep them too.

## What's checked on every run

The audit checks rules 1 to 6, 8 and 9 against the run's histories, with none of the nodes' logic. For
rules 2 and 8, that includes that no node delivered a message in the view that it was retried from. "every
rule held" means those eight. It doesn't judge whether a group that's "still not settled" should have been.

## What's only tested

- Rule 7, that the group gets going again, and has then delivered all that was sent in its last view.
  Generated scripts, including ones that crash most of a growing group, have to settle exactly when
  the rule gives them no excuse.
- That with the default delays and no fault or flush, every member delivers a write within 60 ms, even
  if the others send nothing. A group of one delivers it at once.
- That other senders' writes don't hold up a send at its receivers.
- Rules 10 and 11: that no message vanishes, that retried ones keep their order and kind and go ahead of
  later ones, and that nothing is multicast again without `--retry`.
- That a node retries all that it can know to be lost. One that retried nothing would pass the proofs.
- Rule 13, on drawn cuts: that the views stop changing, and that the group gets past one member's bad
  links. With the default delays and no other fault or join, a group of three or more installs a view
  without one end of a single cut link within a second.
- Rule 12, that on a sound network only a crash costs a member its place, and that a node that has
  stopped asking to join isn't proposed.
- That a run is only called "settled" once its last faults have taken effect, and its slowest packets
  have arrived. Random loss or long random delays that are left on could still unsettle it later.
- The time that bursts and long waits take, in test/cost.sh. Their memory is only measured by hand.
- The timers, and the "other rules" of NOTES.md.
- That nothing panics, in the program or in `safety/`, and that the nodes of the proofs really do get
  through writes, flushes and joins.
- The simulator, including whom a crash reaches in each phase; that the audit catches each kind of
  broken rule; the script reader; the output; and the exit codes 2, 3 and 141.
