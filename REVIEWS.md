# Reviews

## 2027-01-08, at 2b75d1c
I found two bugs, both in speed. I found no wrong answer, lost block or panic.

### Bugs
The player is 0.5 x 1.75 x 0.5, and stands on the ground at 20,000 random places, at least 60 blocks from its edge. A slide goes 0.2 blocks in a random level direction and 0.25 down, with no filter or step height. A pick starts 1.5 above the feet, and goes 4 along and 3 down. Each time is for one call, from the best of 31 runs in a release. An ordinary build is much the same.

**1. After a teleport, slides can stay seven times as slow.**
- Input: a land is 256 x 256 blocks of kind 1, from y = 0 to 78. It's filled one 16 x 16 x 16 region at a time, looping upward over x, then z, then y. Build one at (0, 0) and one at (20000, 20000), and erase the first block by block. Compare that with a new world that has just the second, built by the same calls.
- Right answer: about the same times, by NOTES.md's rule 9 and README.md's "load the new land and erase the old in either order". The teleport ticket allowed 1.5 times. The land has all 5,177,344 blocks, and none of the rule's limits applies.
- What it did: the answers were the same, but the times weren't.

| | New world | Erased, then loaded | Loaded, then erased |
|-|-:|-:|-:|
| `slide` | 29 ns | 31 ns | 205 ns |
| Pick | 44 ns | 45 ns | 101 ns |
| `overlaps` | 16 ns | 16 ns | 35 ns |

With the land's top at y = 79 or 111, slides are 5.5 times as slow. At 19 or 75 there's no difference.

**2. On level ground at some heights, slides are five to seven times as slow, even in a new world.**
- Input: a new world with just one such land, but one block thick at y = -1, the height of the floor in README.md's examples. Or one from y = 0 to 62, or to 63.
- Right answer: about 30 ns, as on a floor at y = 0, or on land from y = 0 to 60. README.md's Speed lists the calls that are slower, and these aren't among them: a box that's partly outside the window is listed only if another block is out there, and here none is. It also puts the cost at two to five times.
- What it did: a slide took 171 ns on the floor at y = -1, 240 ns on the land up to 62, and 170 ns up to 63.

### For the owner to decide
These follow the rules as they're written, but a player could notice them. Each has a floor from (-8, -1, -8) to (8, -1, 8), and the player above with a step height of one block, unless it says otherwise.
- **A short box can't climb a ledge that's within its step height.** Fill (2, 0, -8) to (5, 1, 8), and slide by (3, -0.25, 0) from the origin with a step height of two blocks. The player gets on top. A box that's one block tall stops at (1.5, 0, 0), since it only meets the lower block.
- **A step can end in the air, without ever being over the ledge.** Set (1, 0, 1) and (1, 2, 0), and slide by (0.25, -0.25, 0.25) from (0.5, 0, 0.5). The player steps for the first block's corner, is turned away by the second, and ends at (0.5, 1, 0.75) with nothing under them.
- **A player who lands just after touching a ledge doesn't step in that slide.** Fill (2, 0, -8) to (5, 0, 8), and slide by (0.25, -0.25, 0) from (1.5, 0.125, 0). They end at (1.5, 0, 0).
- **A low ceiling prevents a step,** which is NOTES.md's open question. With that ledge, also fill (-8, 2, -8) to (1, 2, 8). A slide by (3, -0.25, 0) from the origin ends at (1.5, 0, 0).
- **A long slide doesn't fall once it has touched the ground.** By (30, -5, 0) from (8, 0, 0), the player ends at (38, 0, 0), 29 blocks past the floor's edge, and is reported as stopped by the ground. So a dash or a long tick crosses any pit.

The owner has already decided two others that I saw again: a box with a block in it can't move, and a ray that starts on a seam can report a covered face. I didn't try running out of memory. That edits keep a world sound is still only tested, and I saw no sign that they don't.

### What I tried
All of it was through new programs that add the package as README.md says.
- 42,780 random histories of `set`, `fill` and `erase`, against a Map. They had up to five sites, some at the world's edges, and up to 65,536 kinds. I copied worlds, rebuilt them from `each`, and erased them to nothing, which gave back all of their storage.
- In those, 13 million calls of each of the six queries, against my own versions that ask every block. They had many ties, both kinds of filter, boxes from one unit wide to most of the world, and step heights up to the largest Int. Of 37,000 steps and all the other slides, two differed from my reading of the ticket. Both were at a corner that's clipped by less than a unit, which NOTES.md has a rule for.
- Roads and a tower as long as the world, fills of 8.6 billion blocks, and a floor of 24,000 x 24,000, with edits and rays in each. No fill took over 4 s.
- Loading up to 160,000 patches in rows, shuffled, in rings, in lines and at four sites in turn, with a distant edit after each. The longest pause was 61 ms.
- With nothing cached: releasing README.md's step example (27 s), releasing a program that slides in `parallel.map` on a copy of an edited world, and `stet prove deps`. All passed.

## 2027-01-08, at 7e8f328
This review looked where the one above didn't. I found five more bugs, four in speed and one in memory. I found no wrong answer, lost block or panic. The code hasn't changed, so the two above are still open.

### Bugs
A *land* here is the teleport ticket's: 256 x 256 blocks of kind 1, from y = 0 to 19, named by its lowest x and z. It's filled one 16 x 16 patch at a time, with z in the inner loop. Each patch has a post of kind 2 from y = 20 to 25, at 3 along x and 5 along z from its corner. Queries start at random places at least 60 blocks from its edge. A line of sight is level, 50 blocks long and at y = 21.5, and a slide is as above. Each time is for one call, from the best of 31 runs in a release.

**1. A land stays up to ten times as slow after it's joined to the main area.**
- Input: build a home land at (0, 0), and an outpost land at (2560, 2560). Join them with lands at (256i, 0) for i from 1 to 10, and then at (2560, 256i) for i from 1 to 9. Query at the outpost.
- Right answer: the times of home, by rule 9's "whatever came before and with no further edit". All 27,557,376 blocks are in one area with no gap. It has 444 for each region of its cuboid, where README.md asks for 64.
- What it did: a slide took 368 ns and a line of sight 294 ns. At home they take 34 ns and 72 ns, as they do at the outpost if it's built last. A million edits at home changed nothing. Outposts at 2816, 3584 and 4608 were slow too, which makes four of the twelve distances from 2048 to 4864.

**2. One block in the sky makes rays up to eight times as slow, even after it's erased.**
- Input: build a land at (0, 0). Set (5, 1000, 5), and erase it. Cast rays straight up from y = 21.5, as a test for daylight would.
- Right answer: the same times as before that edit. The blocks are the same, rule 7 says that empty space takes no time, and rule 9 says that what came before doesn't matter. The owner let a stray block stretch the window "within rule 6", which is about memory, and asked for queries to stay within 1.5 times. These rays aren't on README.md's list of slower calls.
- What it did: the time grew with the length of empty sky. `can_see` is the same, and four million more edits on the land changed nothing.

| `cast` | New world | After a block at y = 255 | After one at y = 1000 |
|-|-:|-:|-:|
| 250 blocks straight up | 35 ns | 85 ns | 91 ns |
| 1,000 blocks straight up | 35 ns | 88 ns | 290 ns |
| 1,000 blocks, rising at 45 degrees | 48 ns | 144 ns | 144 ns |

**3. A ray through mixed water takes 13 times as long as in air.**
- Input: take test/water.stet's `basin`, and set each cell from (0, 0, 0) to (127, 31, 127) to a random one of eight kinds. Pass them all, and cast rays of 50 blocks from near the middle. None hits anything.
- Right answer: at most ten times as long as in the empty basin, by NOTES.md. README.md says that this very mix "takes a ray up to 600 ns".
- What it did: see the table. Five kinds are as slow as eight, and four are within the limit.

| `cast` | In air | In the water |
|-|-:|-:|
| From y = 15 to 16, within 0.2 radians of level | 56 ns | 750 ns |
| The same, with `is_island` | 104 ns | 1,540 ns |
| From y = 32.2 to 33.2, and 0.2 to 0.6 radians down | 129 ns | 1,650 ns |

**4. After a teleport, the window can keep all of the old land's memory.**
- Input: build a land at (0, 0), but 2,048 blocks square. Fill (20015, 19, 20015) to (20017, 19, 20017), as a pad to arrive on. Erase the land block by block, and then build an ordinary one at (20000, 20000).
- Right answer: about 1 MB. NOTES.md says that the window's room goes back to the system "when the window leaves for another area". It has left, since queries on the new land are fast.
- What it did: `storage_bytes` went from 26,755,056 to 25,798,480, and stayed there over two million more edits. With the pad from 20001 to 20003, which ends in the same cells, it goes to 960,816. The process held 38 MB, against 10 MB.

**5. Rule 9 fails for a very wide area, in either order of building.**
- Input: as in bug 1, but with the outpost at (17408, 17408), and lands all the way to it.
- Right answer: the times of home. The area has all 180 million blocks, at 73 for each region, and README.md's limits don't include a largest size.
- What it did: a slide at the outpost took 480 ns and a line of sight 305 ns, against 35 ns and 74 ns at home. Unlike in bug 1, that's so even if the outpost is built last.

### For the owner to decide
- **A long drop to find the ground fails, though the ground is just below.** With README.md's floor, sweep the player from (0, 5, 0) by (0, -1000000, 0). It fails with `OutsideWorld`, as NOTES.md says it will, where a caller might expect a stop after 5 blocks.

### What else I tried
All of it was through new programs that add the package as README.md says, and none of it found a bug. I didn't try running out of memory.
- Releasing a web page, and a library for each of JavaScript, Wasm and Python, each with an empty cache. The three libraries gave the same checksums over 90,000 random edits, with all six queries after each. The page passed its test, but I didn't open it in a browser.
- Releasing a program whose filters and world are constants, and editing a copy of that world.
- 24 million slides in walks of 4,000 ticks over rough ground, with gravity, jumps, steps and four sizes of box. Two thirds rebuilt the box from floats after each tick. No box got stuck, and a wall was reported just when the box fell short on that axis.
- Streaming a land for 64,000 blocks along a diagonal, around a square and at random. Memory stayed level, and lines of sight stayed fast.
- Sweeping cubes up to 900 blocks wide in six directions, from in, on and over solid ground. The slowest took 7 ms.
- `from_blocks` with NaN, infinities and values on each side of the world's edge, and slides by the smallest and largest Int.
