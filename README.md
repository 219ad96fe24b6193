# flush

Group messaging in which the surviving members settle all unfinished messages before they agree on
a new member list, with a simulated network and a command that drives it.

Members multicast freely within a *view*, which is an agreed list of who belongs. When someone fails
or joins, one member leads a *flush*:

1. It asks everyone to **pause**. Each stops delivering, and **reports** its unfinished messages.
2. With reports from a majority, it **proposes** the closing set of messages and the next view.
3. Once a majority **accepts**, the survivors deliver what they lack and **install** that view.

If the leader crashes, another takes over, and keeps any proposal that may have been agreed (Paxos).

## Running it

    stet build
    tmp/main run examples/leader-crash.txt
    tmp/main run examples/partition.txt --seed 2
    tmp/main generate --seed 7 --members 5 --incidents 4 | tmp/main run

`run` prints each member's deliveries view by view. The same script and seed always print the same.
This is part of the first example, in which eve's last message reached only dee:

    bob
          0 ms  view 1: ann bob cy dee eve
          0 ms    from bob: hello
        125 ms    paused
        292 ms    from eve, in the flush: last words
        292 ms  view 2: ann bob cy dee

Every run is audited against the rules. It exits with 0 if they held, even if the group is stuck for
lack of a majority, 1 if one broke, 2 for a bad script or option, and 3 if output was lost.

## Scripts

A script has one step on each line, and a line that starts with `#` is a comment. Only `wait` takes
time. After the last step, the group gets up to 10 simulated seconds to settle.

| Step | Meaning |
|-|-|
| `members NAME...` | The first view. This comes first. |
| `send NAME TEXT` | Multicasts the rest of the line, as soon as that node can. |
| `wait MS` | Lets time pass. |
| `join NAME` | Starts a new node, which asks to join. |
| `crash NAME` | Stops a node for good. |
| `crash NAME during PHASE [reaching NAME...]` | Stops it when it next gets to `multicast`, `pause`, `report`, `propose`, `accept` or `install`. What it's then sending reaches only the listed nodes. Only a leader sends `pause` and `propose`, and the first live member usually leads. |
| `partition NAME...` | Separates these nodes from all others. |
| `cut FROM TO` | Drops packets in one direction. |
| `heal` | Ends all partitions and cuts. |
| `loss PERCENT`, `duplicate PERCENT` | Loses or repeats packets at random. Both start at 0. |
| `delay LOW_MS HIGH_MS` | Each packet takes a random time in this range, at first 1 to 5 ms. |

Every member sends every other a heartbeat each 10 ms, so a run's cost grows with the square of the
group. Five simulated seconds take about a real one with 60 members, and half a minute with 200.

## The code

Each layer uses the ones before it, and only `main` does any input or output.

- `stream`, `channel`, `flush`, `agreement` and `member` are one member's rules for one view.
- `detector` and `session` add timers, and `node` passes from view to view. A host calls a node's
  `tick`, `receive` and `multicast`, and carries out the effects that it gets back.
- `network`, `simulation`, `audit`, `chaos`, `syntax` and `transcript` make up the command.
- `safety/group` states what's proved of a whole view.

## What's proved

These hold of the real `member` code within one view, for any number of members, with any crashes and
competing leaders, and with packets lost, repeated or reordered in any way, but not forged:

- Each sender's messages are delivered in order, with none skipped, repeated or made up.
- Every decision names the same closing set, survivors and newcomers.
- A majority voted for that decision, and a majority survives it.
- After the closing set, every survivor has delivered the same messages. They include all that any
  survivor sent.

It's also proved that the next view lists just the survivors and the newcomers, and that a packet
never takes a node back to an earlier view. A node delivers nothing on a packet that it receives as
an outsider, including the one that admits it, or on a multicast that's marked with another view.

## What's only tested

- That `session` and `node` use those rules correctly from view to view: marking packets with their
  view, matching names to seats, installing only what was decided, and handing over the deliveries.
  So the rules for a whole run are tested, on generated scripts and with crashes set for each pair of
  phases, and are checked by the audit on every run.
- That the group gets going again after a failure, and that a newcomer isn't even sent old messages.
- That nothing panics. The proofs are about calls that return.
- The simulator, the audit, the script reader and the output.
