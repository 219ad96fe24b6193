# Notes

## Rules that must always hold
A *message* is a send or a write, and these rules hold for any mix of the two. One that's retried is
still the same message. A network is *sound* if it loses nothing, and takes at most 80 ms. Rules 7, 12
and 13 depend on the network as they say, and the others hold on any.

1. Members that pass together from one view to the next deliver exactly the same messages in between.
2. Each sender's messages are delivered in the order that it sent them, with none skipped, repeated or
   made up.
3. Everyone who installs a view agrees on who is in it, whoever crashes during the flush.
4. A minority never installs a view: a majority of the last view agreed to it, and belongs to it.
5. A newcomer receives nothing from before it joined.
6. A message from a member that stays in the group is never lost.
7. Once the network is sound again, the group gets going, with every running node in it. Take the
   latest view that a running node has installed. The group may only stay stuck if:
   - half or more of that view has crashed, or half or more of a later one; or
   - the closing set of the view before it is lost, and that view's running majority needs a survivor
     that's still waiting for the set. It's lost if no running member of the view before has accepted
     it or delivered all of it, with or without more.
8. No two nodes ever deliver different writes at one place, or one write at two places, even nodes
   that then crash or are left out. A node delivers a view's writes by place, from 1, skipping none.
9. Once any node has delivered a write, every member that passes on from that view delivers it too.
10. No message vanishes. Each one in the script ends up delivered at its sender, or listed as in doubt
    or never sent.
11. A message is only multicast again with `--retry`, and never after one that its sender was given
    later.
12. On a sound network, only a crash costs a member its place.
13. While the only fault is links that stay cut, the views stop changing. If one member is at an end of
    every cut link, and the rest of the current view are a majority of it, the group goes on in a view
    whose members all hear each other.

## Other rules

### Messages
- Only writes have one order across senders. A send waits for its own sender's earlier writes and for
  nothing else, so two members may interleave different senders' messages differently.
- Not even its sender delivers a write early, so one silent member holds up all writes until the view
  changes.
- A member that can't hear a majority stops multicasting until it can. A send that reached no survivor
  is lost with the members that had it, even if they delivered it.
- With `--retry`, a node retries the messages in doubt that it knows no node can deliver, however many
  views it has missed. They're always its latest. These stay in doubt, and are listed before the
  `retrying` lines:
  - those in its view's closing set, which is all of them if the next view listed it; and
  - if another member was left out with it, even for a crash, the sends that wait only for writes that
    it knew had reached every member. The other may have delivered those, and the node can't tell.
- A retried message is a held one from the `retrying` line on. So it's `never sent`, and not in doubt,
  if its node then crashes or never gets back in.

### The next view
- A majority is one of the view that's closing. So five members can shrink to three and then to two,
  but a view of two can't outlive either of them.
- Only members whose reports reach the leader pass to the next view. One that crashes after its report
  may still be listed, and a second flush then removes it. After a false alarm, the next view has the
  same members.
- A leader also leaves out an end of each bad link that it has been told of for 200 ms. Members with
  fewer bad links are kept first, and then the longest-standing. The leader itself always stays, so one
  with several bad links may go on without those at their other ends.
- If no majority could go on without the bad links, a member that hears everyone starts no flush for
  them. A flush that starts anyway keeps all who reported, or if that's everyone, waits for a link to be
  mended.
- Survivors keep their order in the next view, and newcomers come after them.
- A node that's cut off just after a majority decided may still install that view.

### Joining and being left out
- A running member that was left out is told so, skips the closing set, and joins again by itself as
  a newcomer with the same name. Its held messages are sent then. It passes the closing set on if it has
  received all of it, whatever it has delivered and whatever else it holds.
- Each view keeps a small record of every member that was left out and hasn't come back, so that it can
  be told what to retry. A crashed member's record stays for good.
- A node only joins once every member of the view answers it. So one that was left out for a bad link
  stays out until it's mended, or the member at its other end has gone.
- A request to join lapses unless it's repeated within 100 ms. But a node that crashes just before the
  proposal, or after it, is still listed, and one view may admit any number. So if three members admit
  three nodes that crash just then, the group is stuck.
- A newcomer gets no copy of the application's state, and can't pass on the last closing set, which is
  why rule 7 has its second exception. It's only told how many messages each sender had in that set, so
  that it can bring in a survivor that has those but missed the news.
- Nodes keep nothing on disk, so a crashed node's name can't be used again. A group that's stuck
  under rule 7 is stuck for good.

### Timers
- A member that's silent for 100 ms is suspected. After a view change it has 200 ms to be heard first.
- The timers don't adapt to the network, and knocks and proposals never slow down. So longer delays
  than a sound network's, or heavy loss, may cost healthy members their places and keep the group from
  settling.
- Each failed attempt to end a view adds 250 ms to the wait before the next. After many minutes of a
  bad network, recovery can take longer than the 10 seconds that a run allows, unless the script waits.

### Scripts and runs
- A run has *settled* once the running nodes, if there are any, make up one view with nothing left to
  do, and have delivered its writes. They must stay so until the packets on their way, even harmless
  ones, have arrived and any silence would be noticed.
- Packets that are already on their way still arrive after a crash, a cut or a partition.
- A later `crash NAME during` replaces one that's still waiting for that node.
- A step can't have a control character other than a tab, or a mark that changes the text's direction.
- If a script has an odd number of sends, `generate --writes` rounds its half up.
