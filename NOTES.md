# Notes

## Open questions
- **Do "identical histories" need one order across senders?** The spec's rule is "the same messages,
  in each sender's order", so that's what members get. Two members may interleave different senders
  differently within a view.
- **Must survivors deliver all that a failed member delivered?** The spec only speaks of members that
  pass together, so no. A message that reached no survivor is lost with the members that had it.
- **When is a message "from before" a join?** Here a message belongs to the view in which it's
  multicast. A paused member can't multicast, so a message that waits out a flush belongs to the next
  view, and a newcomer to that view receives it.
- **A majority of what?** Of the view that's closing, and not of the first view or the next one. So
  five members can shrink to three and then to two, but a view of two can't outlive either of them.

## Rules that must always hold
1. Members that pass together from one view to the next deliver exactly the same messages in between.
2. Each sender's messages are delivered in the order that it sent them, with none skipped, repeated or
   made up.
3. Everyone who installs a view agrees on who is in it, whoever crashes during the flush.
4. A minority never installs a view: a majority of the last view agreed to it, and belongs to it.
5. A newcomer receives nothing from before it joined.
6. A message from a member that stays in the group is never lost.
7. If a majority lives through each change and the network heals, the group gets going again, with
   every running node in it.
