# Notes

## Open questions
None.

## Rules that must always hold
1. A ray reports the same block and face as a walk through every cell would.
2. One rule settles every edge and corner, so no ray slips between two blocks that share an edge, and if I can see you then you can see me.
3. A swept box that starts in no block never enters one, however fast it moves, even as it steps up. `sweep`, `slide`, `overlaps` and `each_in` agree on whether it starts in one, and touching a block isn't being in it.
4. A box is stopped only by a block that's in its way, and never catches on a seam in a flat floor or wall.
5. A cell holds what I last put there, and the very next query sees the edit.
6. Erasing a region's last block frees its node, and erasing a kind of block frees the room that it took. So building and erasing over and over takes no more memory, even if the place keeps moving or jumps, and other places are edited too. A distant teleport gives back as much memory wherever its pad is. The window (README.md, Speed) can be stretched over the gap between blocks, but its grid never takes over 1.5 bytes for each block of the most that the world has held.
7. A query's time depends on the blocks near its path or in its box, even those that it passes, and not on how much empty space is there. A stray block may slow the long rays that go through its part of the world, within README.md's limits.
8. Where the window is changes only time and memory, and never an answer, a count of nodes or the order of `each` or `each_in`. Any two worlds with the same cells agree on those.
9. Once one built-up area has seven eighths of the blocks, queries there are about as fast as if it had been built first, at any height, whatever came before and with no further edit. README.md, Speed, gives the limits, which include a largest size. Going back and forth between two areas stays cheap, whatever their sizes.
10. A query with a filter answers exactly as if the passed blocks had been erased. So with any one filter, rules 1 to 4 apply among the blocks that count. Using a filter changes neither it nor the world.
11. A step is never higher than the step height, and is all that a step height changes: it never changes whether a slide fails, or the answer of one that takes no step.
12. A program that adds the package as README.md says can be proved and released, whichever of its calls it uses, with nothing cached and without marking the package as trusted. Its release gives the same answers as its ordinary build. It doesn't get proofs/found/, so no proof that it needs may depend on those files.

## Other rules
Neither SPEC.md nor README.md gives these.
- A hit's point, and the place where a box stops, are rounded toward the start of the move. They're exact on the axis of the face that was hit.
- A ray of no length hits the block that its point is in. A point on a plane is in the cell on the high side.
- A box steps from the rounded place where it would have stopped. It's standing if a block is right under some part of it there, even one that it only lands on at that moment. If it lands just after, it doesn't step in that slide.
- A box only steps by the blocks that it meets, so a short one can't climb a ledge that's taller than itself.
- A block whose corner the box clips by less than a unit, or only by the rule for ties, is one that it meets at that face. So it can be the ledge, and at the new height it prevents the step, unless a wall beside the box would turn it away first.
- A step can end in the air, without ever being over the ledge.
- A step doesn't give back the motion on an axis that was stopped before it.
- In the window, the 16 bytes of an emptied 4 x 4 x 4 region can only be used elsewhere once the 16 x 16 x 16 region around it is empty too. The window only gives room back to the system when such a region is emptied, and if it has just grown, it first waits for an erased block for each of its regions.
- Erasing the world's last block gives all of its room back to the system.
