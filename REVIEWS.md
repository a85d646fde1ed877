# Reviews

## 2027-01-08, at 2b75d1c
I found two bugs, both in speed. I found no wrong answer, lost block or panic.

### Bugs
The player is 0.5 x 1.75 x 0.5, and stands on the ground at 20,000 random places, at least 60 blocks from its edge. A slide goes 0.2 blocks in a random level direction and 0.25 down, with no filter or step height. A pick starts 1.5 above the feet, and goes 4 along and 3 down. Each time is for one call, from the best of 31 runs in a release. An ordinary build is much the same.

**1. After a teleport, slides can stay seven times as slow.**
- Input: a land is 256 x 256 blocks of kind 1, from y = 0 to 78. It's filled one 16 x 16 x 16 region at a time, looping upward over x, then z, then y. Build one at (0, 0) and one at (20000, 20000), and erase the first block by block. Compare that with a new world that has just the second, built by the same calls.
- Right answer: about the same times, by NOTES.md's rule 9 and README.md's "load the new land and erase the old in either order". The teleport ticket allowed 1.5 times. The land has all 5,177,344 blocks, and none of the rule's limits applies.
- What it did: the answers were the same, but the times weren't.

| | New world | Erased, then loaded | Loaded, then erased |
|-|-:|-:|-:|
| `slide` | 29 ns | 31 ns | 205 ns |
| Pick | 44 ns | 45 ns | 101 ns |
| `overlaps` | 16 ns | 16 ns | 35 ns |

With the land's top at y = 79 or 111, slides are 5.5 times as slow. At 19 or 75 there's no difference.

**2. On level ground at some heights, slides are five to seven times as slow, even in a new world.**
- Input: a new world with just one such land, but one block thick at y = -1, the height of the floor in README.md's examples. Or one from y = 0 to 62, or to 63.
- Right answer: about 30 ns, as on a floor at y = 0, or on land from y = 0 to 60. README.md's Speed lists the calls that are slower, and these aren't among them: a box that's partly outside the window is listed only if another block is out there, and here none is. It also puts the cost at two to five times.
- What it did: a slide took 171 ns on the floor at y = -1, 240 ns on the land up to 62, and 170 ns up to 63.

### For the owner to decide
These follow the rules as they're written, but a player could notice them. Each has a floor from (-8, -1, -8) to (8, -1, 8), and the player above with a step height of one block, unless it says otherwise.
- **A short box can't climb a ledge that's within its step height.** Fill (2, 0, -8) to (5, 1, 8), and slide by (3, -0.25, 0) from the origin with a step height of two blocks. The player gets on top. A box that's one block tall stops at (1.5, 0, 0), since it only meets the lower block.
- **A step can end in the air, without ever being over the ledge.** Set (1, 0, 1) and (1, 2, 0), and slide by (0.25, -0.25, 0.25) from (0.5, 0, 0.5). The player steps for the first block's corner, is turned away by the second, and ends at (0.5, 1, 0.75) with nothing under them.
- **A player who lands just after touching a ledge doesn't step in that slide.** Fill (2, 0, -8) to (5, 0, 8), and slide by (0.25, -0.25, 0) from (1.5, 0.125, 0). They end at (1.5, 0, 0).
- **A low ceiling prevents a step,** which is NOTES.md's open question. With that ledge, also fill (-8, 2, -8) to (1, 2, 8). A slide by (3, -0.25, 0) from the origin ends at (1.5, 0, 0).
- **A long slide doesn't fall once it has touched the ground.** By (30, -5, 0) from (8, 0, 0), the player ends at (38, 0, 0), 29 blocks past the floor's edge, and is reported as stopped by the ground. So a dash or a long tick crosses any pit.

The owner has already decided two others that I saw again: a box with a block in it can't move, and a ray that starts on a seam can report a covered face. I didn't try running out of memory. That edits keep a world sound is still only tested, and I saw no sign that they don't.

### What I tried
All of it was through new programs that add the package as README.md says.
- 42,780 random histories of `set`, `fill` and `erase`, against a Map. They had up to five sites, some at the world's edges, and up to 65,536 kinds. I copied worlds, rebuilt them from `each`, and erased them to nothing, which gave back all of their storage.
- In those, 13 million calls of each of the six queries, against my own versions that ask every block. They had many ties, both kinds of filter, boxes from one unit wide to most of the world, and step heights up to the largest Int. Of 37,000 steps and all the other slides, two differed from my reading of the ticket. Both were at a corner that's clipped by less than a unit, which NOTES.md has a rule for.
- Roads and a tower as long as the world, fills of 8.6 billion blocks, and a floor of 24,000 x 24,000, with edits and rays in each. No fill took over 4 s.
- Loading up to 160,000 patches in rows, shuffled, in rings, in lines and at four sites in turn, with a distant edit after each. The longest pause was 61 ms.
- With nothing cached: releasing README.md's step example (27 s), releasing a program that slides in `parallel.map` on a copy of an edited world, and `stet prove deps`. All passed.
