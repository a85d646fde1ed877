# Notes

## Open questions
None.

## Rules that must always hold
1. A ray reports the same block and face as a walk through every cell would.
2. One rule settles every edge and corner, so no ray slips between two blocks that share an edge, and with any one filter or none, if I can see you then you can see me.
3. A swept box that starts in no block that counts never enters one, however fast it moves, even as it steps up.
4. A box is stopped only by a block that's in its way, and never catches on a seam in a flat floor or wall.
5. A cell holds what I last put there, and the very next query sees the edit.
6. Erasing a region's last block frees its node, and erasing a kind of block frees the room that it took. So building and erasing over and over takes no more memory, even if the place keeps moving or jumps, and other places are edited too. A distant teleport gives back as much memory wherever its pad is. The window can be stretched over the gap between blocks, but its grid never takes over 1.5 bytes for each block of the most that the world has held.
7. A query's time depends on the blocks near its path or in its box, even those that it passes, and not on how much empty space is there. A stray block may slow the long rays that go its way while it stands, within README.md's limits.
8. Where the window is (README.md, Speed) changes only time and memory, and never an answer, a count of nodes or the order of `each` or `each_in`.
9. Once one built-up area has seven eighths of the blocks, queries there are about as fast as if it had been built first, at any height, whatever came before and with no further edit. README.md, Speed, gives the limits, which include a largest size. Going back and forth between two areas stays cheap, whatever their sizes.
10. A query with a filter answers exactly as if the passed blocks had been erased. So rules 1, 2 and 4 apply among the blocks that count. Using a filter changes neither it nor the world.
11. `sweep`, `slide`, `overlaps` and `each_in` agree on whether a box starts in a block. Touching a block isn't overlapping it.
12. A program that adds the package as README.md says can be proved and released, whichever of its calls it uses, with nothing cached and without marking the package as trusted. Its release gives the same answers as its ordinary build. It doesn't get proofs/found/, so no proof that it needs may depend on those files.
13. A step is never higher than the step height.
14. A slide that takes no step gives just the answer that it would with no step height. A step height never changes whether a slide fails.

## Other rules
The owner has decided these, and README.md gives the details:
- The world reaches 524,288 blocks from the origin each way, and positions are in 1,024ths of a block.
- A ray goes as if it were moved a hair toward +x, far less toward +y, and less still toward +z. That also picks the face that it hits, even if another block covers that face.
- A box that has a block that counts inside it stays where it is.
- A filter passes the kinds on a list, or counts only those. The list may be empty, have repeats or hold every kind.
- `each_in` visits each block that counts in a box once, in the order of `each`, and can be stopped in the same way. The box may be as large as the world.
- No query allocates. With a filter that passes leaves, the game's tick takes at most twice as long as with none. A ray through 50 blocks of passed water, or a swimmer's slide, takes at most ten times as long as in air. For a ray through more than four mixed kinds, it's twenty. `overlaps` on a player's box is about as quick as a slide.
- A slide may be given any step height from 0 up. Once in a slide whose motion isn't upward, a box that's standing on a block steps onto a ledge that would have stopped it on x or z, unless it would at once be stopped at the same face, or be outside the world. A low ceiling prevents a step.
- The fast area's cuboid has at most 2,097,152 regions of 16 x 16 x 16.
- A step height costs nothing if it isn't given, and little in a slide that meets no wall.
- A program that says `must terminate` is refused, and its own `claim terminates` can't be proved over `can_see`.
- `fill` has no limit, and running out of memory ends the program.
- The package places the window, and a game can't. A block that's left behind may stretch it, within rule 6.

The owner has also decided that these stay, and REVIEWS.md has an example of each:
- A box only steps by the blocks that it meets, so a short one can't climb a ledge that's taller than itself.
- A step can end in the air, without ever being over the ledge.
- A player who lands just after touching a ledge doesn't step in that slide.
- A long slide doesn't fall once it has touched the ground, so a dash can cross a pit.
- `sweep` and `slide` refuse a motion that would end outside the world, even if a block would have stopped it first.

README.md doesn't give these:
- A hit's point, and the place where a box stops, are rounded toward the start of the move. They're exact on the axis of the face that was hit.
- A box steps from the rounded place where it would have stopped. It's standing if a block is right under some part of it there, even one that it only lands on at that moment.
- A block whose corner the box clips by less than a unit, or only by the rule for ties, is one that it meets at that face. So it can be the ledge, and at the new height it prevents the step, unless a wall beside the box would turn it away first.
- A step doesn't give back the motion on an axis that was stopped before it.
- A ray of no length hits the block that its point is in. A point on a plane is in the cell on the high side.
- The room that erasing frees is kept for later edits. In the built-up part of the world, a 4 x 4 x 4 region's 16 bytes can only be used elsewhere once the 16 x 16 x 16 region around it is empty too. It goes back to the system when the world's last block is erased, and the window's part of it does when a region is emptied and leaves it needing under half. A grid that has just grown first waits for an erased block for each of its regions.
- `each` visits blocks in the tree's order, which is the same for any two worlds with the same cells.
