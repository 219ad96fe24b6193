# Notes

## Open questions
- **Is "the rest are a majority", in rule 13, meant of the current view?** I've taken it so. If one
  member's links are cut one by one, each cut may cost the *other* end its place, since nobody can tell
  which end the next will hit. Once the view is down to two, a cut between them stops it until a `heal`.

## Rules that must always hold
A *message* is a send or a write, and these rules hold for any mix of the two. One that's retried is
still the same message.

1. Members that pass together from one view to the next deliver exactly the same messages in between.
2. Each sender's messages are delivered in the order that it sent them, with none skipped, repeated or
   made up.
3. Everyone who installs a view agrees on who is in it, whoever crashes during the flush.
4. A minority never installs a view: a majority of the last view agreed to it, and belongs to it.
5. A newcomer receives nothing from before it joined.
6. A message from a member that stays in the group is never lost.
7. Once the network is sound again, the group gets going, with every running node in it. Take the
   latest view that a running node has installed. The group may only stay stuck if:
   - half or more of that view has crashed, or half or more of a later one; or
   - the closing set of the view before it is lost, and that view's running majority needs a survivor
     that's still waiting for the set. It's lost if no running member of the view before has accepted
     it or delivered all of it, with or without more.
8. No two nodes ever deliver different writes at one place, or one write at two places, even nodes
   that then crash or are left out. A node delivers a view's writes by place, from 1, skipping none.
9. Once any node has delivered a write, every member that passes on from that view delivers it too.
10. No message vanishes. Each one in the script ends up delivered at its sender, or listed as in doubt
    or never sent.
11. A retried message never goes out after one that its sender was given later.
12. Without `--retry`, nothing is multicast again.
13. While the only fault is links that stay cut, the views stop changing. If one member is at an end of
    every cut link, and the rest of its view are a majority, the group goes on in a view whose members
    all hear each other.
14. On a sound network, only a crash costs a member its place.

## Other rules
- Only writes have one order across senders. Two members may interleave different senders' sends
  differently, among themselves and among the writes.
- Survivors needn't deliver every send that a failed member delivered. A message that reached no
  survivor is lost with the members that had it.
- Nobody delivers a write, not even its sender, until every member has it or a flush has settled it. So
  one silent member holds up all writes until the view changes. A group of one delivers at once.
- A send waits for its own sender's earlier writes, and for nobody else's.
- With the default delays and no fault or flush, every member delivers a write within 60 ms, even if
  the others send nothing.
- A message that its sender multicast but never delivered itself is *in doubt*: the group may or may
  not have it.
- With `--retry`, a node that learns that it's left out retries the messages in doubt that it knows no
  node can deliver, however many views it has missed. They're always its latest. It never repeats one
  that another node may have delivered, so these stay in doubt, and are listed before the `retrying` lines:
  - those in its view's closing set, which is all of them if the next view listed it; and
  - if another member was left out with it, even for a crash, the sends that wait only for writes that
    it knew had reached every member. The other may have delivered those, and the node can't tell.
- A retried message is a held one from the `retrying` line on. So it's `never sent`, and not in doubt,
  if its node then crashes or never gets back in.
- A message belongs to the view in which it's multicast. One that waits out a flush belongs to the
  next view, and a newcomer to that view receives it, even if it has been held since before the `join`.
- A majority is one of the view that's closing. So five members can shrink to three and then to two,
  but a view of two can't outlive either of them.
- A newcomer isn't sent the last closing set, even to pass it on. Hence rule 7's second exception.
- One view may admit any number of newcomers. So if three members admit three nodes that crash just
  then, the group is stuck for good.
- The timers are fixed. They don't adapt to the network, and knocks and proposals never slow down.
- A member that's silent for 100 ms is suspected. After a view change it has 200 ms to be heard first.
- A *sound* network loses nothing, and takes at most 80 ms. Longer delays, or heavy loss, may cost
  healthy members their places and keep the group from settling, though all rules but 7, 13 and 14
  still hold.
- Only members whose reports reach the leader pass to the next view. One that crashes after its report
  may still be listed, and a second flush then removes it.
- A leader also leaves out an end of each bad link that it has been told of for 200 ms. Members with
  fewer bad links are kept first, and then the longest-standing. The leader itself always stays, so one
  with several bad links may go on without those at their other ends.
- With the default delays and no other fault or join, a view without one end of a cut link is installed
  within a second, in any group of three or more. A member that hears everyone only starts a flush for
  bad links if a majority could go on without them.
- If leaving out their ends would keep no majority, the next view has all who reported. But if that's
  everyone, the flush waits for a link to be mended.
- Each failed attempt to end a view adds 250 ms to the wait before the next. After many minutes of a
  bad network, recovery can take longer than the 10 seconds that a run allows, unless the script waits.
- A flush that was set off by a false alarm installs a new view with the same members.
- A node that's cut off just after a majority decided may still install that view.
- A member that can't hear a majority stops multicasting until it can. A send from before it noticed
  may be delivered on its own side only, but a write can't be.
- A running member that was left out is told so, skips the closing set, and joins again by itself as
  a newcomer with the same name. Its held messages are sent then.
- A node only joins once every member of the view answers it. So one that was left out for a bad link
  stays out until it's mended, or the member at its other end has gone.
- A request to join lapses unless it's repeated within 100 ms. But a node that crashes just before
  the proposal, or after it, is still listed, and counts against that view's majority.
- A newcomer gets no copy of the application's state. It's told how many messages each sender had in
  the last view's closing set, so that it can bring in a survivor that has those but missed the news.
- A member that's left out passes on a closing set once it has received all of it, whatever it has
  delivered and whatever else it holds.
- Each view has a small record of every member that was left out and hasn't come back, so that it can
  be told what to retry. A crashed member's record stays for good.
- Nodes keep nothing on disk, so a crashed node's name can't be used again. A group that's stuck
  under rule 7 is stuck for good.
- On any sound network, a burst with a crash takes at most about three times the time and memory that
  it takes with the default delays. A longer wait adds about what it adds with no messages unfinished.
- Survivors keep their order in the next view, and newcomers come after them.
- A run has *settled* once the running nodes, if there are any, make up one view with nothing left to
  do, and have delivered its writes. They must stay so until the packets on their way have arrived and
  any silence would be noticed. If one of those packets, even a harmless one, hasn't arrived when the
  10 seconds are up, the run is still not settled.
- Packets that are already on their way still arrive after a crash, a cut or a partition.
- `generate --writes` turns exactly half of the sends into writes, rounded up.
- The complaint about an unknown step lists `write` last among the steps, whatever the script.
- A later `crash NAME during` replaces one that's still waiting for that node.
- A step can't have a control character other than a tab, or a mark that changes the text's direction.
