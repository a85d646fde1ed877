# voxels
Casts rays and sweeps boxes through a world of blocks that you can edit between any two queries. Use it to pick a block, check a line of sight or move a player. The world is a tree in which each 64-bit word marks the occupied parts of a 4 x 4 x 4 region, so queries skip empty space, and there's nothing to rebuild after an edit.

Add it to your program with `stet add PATH/TO/THIS/FOLDER local/voxels`.

**A program's first release takes under a minute** on four cores: about 30 s for the example below, and 45 s with all six queries. Most of that goes to proving the package's claims that your calls depend on, which later releases get from the cache. `stet prove deps` proves all of its claims on your machine, in about a minute and a half, though a release doesn't need that.

```stet
import local/voxels { Cell, Hitbox, Motion, Point, World }

fn main() {
  var world = World.new()
  world.fill(Cell(-8, -1, -8), Cell(8, -1, 8), 1)  // A floor of block 1.

  // Pick a block, and build on the face that was picked.
  eye = Point.from_blocks(0.5, 1.5, 0.5)
  hit = world.cast(eye, eye.moved(Motion.from_blocks(4.0, -3.0, 0.0))) else return
  Console.print("{hit.cell} is {hit.distance} blocks away")
  if hit.face is some(face) and hit.cell.neighbor(face) is some(cell) { world.set(cell, 2) }

  // Walk into it, with gravity.
  player = Hitbox { low: Point.from_blocks(0.0, 0.0, 0.0), high: Point.from_blocks(0.5, 1.75, 0.5) }
  slid = world.slide(player, Motion.from_blocks(5.0, -1.0, 0.0))
  Console.print("at {slid.box.low.to_blocks()}, on the ground: {slid.was_stopped_by(:high_y)}")
}
```
```text
Cell { x: 2, y: -1, z: 0 } is 2.5 blocks away
at (1.5, 0, 0), on the ground: true
```

demo/main.stet is a longer example, which also draws its world. Run it with `stet run demo/main.stet`.

| Call on a World | What it does |
|-|-|
| `get(cell)`, `set(cell, block)`, `erase(cell)` | Reads or changes one cell. A block is any u16, and an empty cell is `none`. |
| `fill(corner, opposite, block)` | Sets every cell of a cuboid, up to 64 at a time. |
| `each(visit)` | Visits every block, and stops if `visit` fails. |
| `cast(from, to)` | Returns the first `Hit` between two points: the cell, block, face, distance and point. |
| `can_see(from, to)` | Says whether `cast` would hit nothing. |
| `sweep(box, motion)` | Moves a box until it would enter a block, and returns the box and the `Hit`. |
| `slide(box, motion)` | Sweeps, and carries on along whatever the box hits. Given a `step_height`, it can step up a ledge. |
| `overlaps(box)` | Says whether a box overlaps any block. |
| `each_in(box, visit)` | Visits each block that a box overlaps, in the order of `each`. The box may be as large as the world. |
| `block_count()`, `node_count()`, `storage_bytes()` | Say how large the world is. |

Queries only read the world, so any number can run at once, as in `parallel.map`. To query on other cores during an edit, give them a copy.

## Water, grass and glass
A `Filter` says which kinds of block *count* for a query, and the others are *passed*. Make one with `Filter.passing(kinds)` or `Filter.counting_only(kinds)`. Give it to `cast`, `can_see`, `sweep`, `slide` or `overlaps` after the arguments above, or as in `each_in(box, filter, visit)`. **The whole answer is then what it would be if the passed blocks had been erased.**

```stet
import local/voxels { Cell, Filter, Hitbox, Motion, Point, World }

const grass = 31
const water = 9

fn main() {
  var world = World.new()
  world.fill(Cell(-8, -1, -8), Cell(8, -1, 8), 1)
  world.set(Cell(1, 0, 0), grass)
  world.fill(Cell(2, 0, -2), Cell(5, 2, 2), water)

  // Wade through the grass and into the pond.
  (walking, wet) = (Filter.passing([grass, water]), Filter.counting_only([water]))
  player = Hitbox { low: Point.from_blocks(0.0, 0.0, 0.0), high: Point.from_blocks(0.5, 1.75, 0.5) }
  box = world.slide(player, Motion.from_blocks(3.0, -1.0, 0.0), walking).box
  Console.print("at {box.low.to_blocks()}, in water: {world.overlaps(box, wet)}")
  world.each_in(box, (cell, block) => Console.print("{cell} has {block}"))
}
```
```text
at (3, 0, 0), in water: true
Cell { x: 3, y: 0, z: 0 } has 9
Cell { x: 3, y: 1, z: 0 } has 9
```

A filter takes 8 KB and belongs to no world, so make each one once and keep it. Its list may be empty or have repeats, and `filter.counts(block)` says whether a kind counts.

## Stepping up a ledge
Give `slide` a `step_height`, in units, and a walking box steps onto a ledge that's up to that high. Up is +y. The answer's `stepped` is how many units it rose, or 0, which you can use to smooth the camera. With a filter, write `slide(box, motion, filter, step_height: block_size)`.

```stet
import local/voxels { Cell, Hitbox, Motion, Point, World, block_size }

fn main() {
  var world = World.new()
  world.fill(Cell(-8, -1, -8), Cell(8, -1, 8), 1)
  world.fill(Cell(2, 0, -8), Cell(5, 0, 8), 2)  // A ledge that's one block high.

  var player = Hitbox { low: Point.from_blocks(0.0, 0.0, 0.0), high: Point.from_blocks(0.5, 1.75, 0.5) }
  for _ in 0..3 {
    slid = world.slide(player, Motion.from_blocks(1.0, -0.25, 0.0), step_height: block_size)
    player = slid.box
    Console.print("at {player.low.to_blocks()}, stepped {slid.stepped}")
  }
}
```
```text
at (1, 0, 0), stepped 0
at (2, 1, 0), stepped 1024
at (3, 1, 0), stepped 0
```

When the box is about to be stopped on x or z, the ledge's top is the highest top of the blocks that it meets at that face. It steps up if all of these are so:
- It's standing on a block at that moment, and the slide's motion isn't upward. So a player who's still falling into a dip is stopped by its far side until they land.
- The ledge's top is no more than the step height above the box's bottom. So a step height under `block_size` never makes a step. A negative one panics.
- It hasn't yet stepped in this slide.
- No block above it is in the way of its rise.
- At the new height, another block wouldn't at once stop it at the same face, and it would still be inside the world.

It then rises straight up to the ledge's top, and carries on with the rest of its x and z motion. That face isn't reported as a stop. Any downward motion ends there, and is reported as stopped by the ground. **A slide that takes no step gives just the answer that it would with no step height.**

## Positions
A `Cell` is counted in blocks, from -524,288 to 524,287 on each axis. A `Point` or a `Motion` is counted in units, 1,024 to a block, so which block is hit never depends on rounding. `from_blocks` and `to_blocks` convert from and to floats. `from_blocks`, `moved`, `sweep` and `slide` fail with `OutsideWorld` rather than leave the world, even if a block would have stopped the box first. Building a `Cell` or a `Point` out of range panics, as does a `Hitbox` with no volume, so check outside numbers with `CellCoordinate.of` or `Coordinate.of`.

## Edges and corners
With a filter, these rules are about just the blocks that count.
- **A ray goes as if it were moved a hair toward +x, far less toward +y, and less still toward +z.** So it always passes from cell to cell through a face, can't slip between blocks that share an edge, and meets the same cells in both directions. One that runs along a plane is in the cells on the high side.
- **A ray's two ends may touch a surface.** Leaving a block's surface, or ending on it, isn't a hit. Heading into it is a hit at distance 0. Only then may another block cover the face that's hit, as when the ray starts on a seam or between two blocks, so ask `get` before you build there.
- **A box may touch blocks,** which isn't overlapping them, and slide along them or through a gap of just its size. When it meets an edge or a corner head on, the rays' rule picks the face. If it meets several blocks at that face, the one with the lowest x, then y, then z is reported.
- **A slide that's stopped on an axis goes no further along it.** So a box that lands and then slides off a ledge ends in the air, though `was_stopped_by(:high_y)` is true. It falls in the next slide.
- **Starting inside a block** is a hit at distance 0, with no face. A box like that doesn't move, so ask `player.overlaps(cell)` before you build.

## Speed
bench/game/main.stet builds a landscape of 50 million blocks with caves, ore, trees and houses, and plays 600 ticks in it with 2,000 players. The world takes 0.3 s to build and 20 MB to hold, and a tick takes under 2 ms. Build it with `stet build bench/game/main.stet`. On one core of a shared server, including the game's own work:

| Call | Calls in a tick | Time for each | Passing leaves |
|-|-:|-:|-:|
| Slide a player by a fraction of a block | 2,000 | 80 ns | 150 ns |
| Pick within 6 blocks, with an edit for every four | 2,000 | 140 ns | 130 ns |
| Line of sight within 64 blocks | 5,000 | 120 ns | 220 ns |
| Ray of up to 1,000 blocks | 500 | 430 ns | 530 ns |
| Sweep a small box up to 32 blocks | 500 | 430 ns | 480 ns |

For the last column, run it with the argument `leaves`. A filter has to look up the kinds of the blocks that a query comes to, so that tick takes about one and a half times as long, and at most twice. Passed blocks take time too, though empty space takes none. test/water.stet times a lake that fits in the cache:

| Call | In air | In passed water | With weeds in it |
|-|-:|-:|-:|
| Ray or line of sight of 50 blocks | 70 ns | 240 ns | 360 ns |
| Slide a player by a fraction of a block | 40 ns | 60 ns | 70 ns |
| `overlaps` on a player | 20 ns | 40 ns | 45 ns |

A ray through passed water takes at most ten times as long as in air if it's a mix of up to four kinds, and twenty times with more. In a random mix of eight, one has taken 1,800 ns. With a box as large as the world, `each_in` is as quick as `each`. If its filter counts only the game's leaves, it takes 40 ms.

A step height costs nothing if you don't give one, and adds next to nothing to a slide that meets no wall. One that does meet a wall is worked out a second time, unless its motion is upward, and takes about 750 ns if it steps (test/walking.stet).

Those times come from the *window*, a grid that leads straight to the tree's lowest nodes. It covers one cuboid of the world, with at least 16 blocks of *headroom* over the main area's highest block, so walking is as fast at any height. It grows, shrinks and moves by itself as you build and erase. Some calls go down from the tree's root, which gives the same answers in two to ten times as long:
- Any in a world of scattered blocks, or on all but one of several distant islands.
- A ray that starts outside the window, or has gone about 2,000 blocks in it.
- A ray or a box that's partly outside the window, and reaches as far out as some other block that's there. An erased block can go on counting until later edits, but only if a wide area is about as far out as it was, or further.
- Any with a box that's over 4 blocks wide, or that moves over 80.

A slide is also several times as slow if its box is partly outside the window, as it may be at the very edge of a land. **While a block stands high in the sky, long upward rays may be slower,** by about 5 ns for each 16 blocks up to it. The same goes for one that's far below or to the side. They're fast again as soon as it's erased.

**An area that has seven eighths of the world's blocks is the fast one,** whatever was built and erased before. An area is a group of blocks with no gap of over 256 in it, so an outpost is fast as soon as it's joined to home. For a teleport, load the new land and erase the old in either order, and there's nothing else to do. Until one area has that much, any of them may be slower, and the window doesn't go back and forth with your edits. The rule has these limits:
- The area has to be built up: at least 256 blocks, in more than one 16 x 16 x 16 region, and on average 64 for each region of the cuboid around it. A thin tower or road that takes it past that may be left out. The world as a whole needs over two blocks for each node, which only a great deal of dust would spoil.
- **That cuboid can have at most 2,097,152 regions,** which is 16,384 blocks square for land from y = 0 to 31. It has no headroom if one more layer of regions would take it past that, which for such land is over 13,376 square. Walking is then slower within two blocks of the cuboid's top.
- If stray blocks have stretched the window as far as it goes, it drops them when the area grows. But if that keeps happening, or the area keeps growing at nearly the largest size, a few of its newest blocks may have to wait for more edits.
- If it's made by joining areas none of which was the largest, some of them may have to wait too.

To keep the rule, an edit now and then takes a pass over the tree: when the world has doubled, when a seventh of it has been erased, or when the window can't grow. That takes about 0.1 ms for each million blocks of solid land, or up to 1 ms if the window then moves. It never happens while the window has every block, and headroom over them. The window also takes such a pass when it grows or shrinks. Setting and erasing a block in the sky, over and over, takes about 0.3 µs each time.

bench/main.stet times some unusual worlds. Among 100,000 blocks that are scattered through the whole world, a ray across it takes 4 µs and a sweep 12 µs.

Memory depends on how mixed the blocks are. In the window, each 16 x 16 x 16 region with any block takes 1 KB, or half that if it's full. A 4 x 4 x 4 region takes no more for one kind of block and two stray ones, 24 bytes more for up to four kinds, and 128 for any others. It gives that room back as kinds are erased or replaced. The window gives its room back to the system once erasing leaves it needing under half, so a teleport frees the old land's wherever you arrive. The tree keeps its spare nodes and the room for mixed kinds, for later edits. After a plain land 2,048 blocks square, that's 0.5 MB.

`fill` has no limit, and stores every region that it's given: a floor of 1,024 x 1,024 takes 4.5 MB. **Running out of memory ends the program,** and can't be caught. A floor as wide as the world will do that, so check a size that comes from a player.

## What's proved, and what's tested
The numbers are those of the rules in NOTES.md. The claims are in voxels.stet, and their words are defined in src/contents.stet (which cells have blocks), src/filtered.stet (which of those count), src/path.stet (which are on a ray), src/moves.stet (which a box meets) and src/routes.stet (where a box can get to).

**The proofs stop at the edits.** What's proved about a query's answer assumes that the world is *sound*, which means that the window and the other shortcuts agree with the blocks in the tree (`is_sound` and `kinds_agree` in src/contents.stet). A new world is proved to be sound. That `set`, `fill` and `erase` keep it so, change the right cells and don't panic is only tested.

Proved, for a sound world, wherever its window is, and with any filter or none. Here a block is one that `get` finds and the filter counts (10):
- `cast` reports the first cell with a block that the ray passes through, and the face and the point at which it enters, or nothing if there's no such cell (1). `can_see` says whether there's none.
- Both follow the one rule for edges and corners, and if I can see you then you can see me (2).
- `sweep` stops at the first block in the box's way, by the same rule, and goes all the way if there's none. A box that starts in no block passes through none, and ends in none, even after its place is rounded (3).
- `sweep` is only stopped by a block that the box would have entered, and never at a face that another block covers (4).
- `slide` leaves a box where it is if it starts in a block. Any other box ends in no block, at a place that it can reach without passing through one (3). That takes at most four straight moves, none of which goes against its motion. With a step, it takes up to four on each side of a clear rise by `stepped`.
- Apart from that rise, a slide goes no further than its motion on any axis. It never raises a box by more than its upward motion or the step height, whichever is more (11).
- A slide goes all the way, with no step, if there's no block in the cuboid around its move. **If there is one, as when gravity presses a player to the ground, that the box moves at all is only tested.**
- `overlaps` says whether a box is in any block, and `sweep` and `slide` find a box stuck just when it is (3).

Proved, for any world:
- A filter counts just the kinds that its list says.
- No edit runs forever, and nor does `cast`, `can_see`, `sweep`, `slide` or `overlaps`.
- Those five queries can only panic in reading a stored node or block, or, for those with a box, by running out of stack. That neither happens is only tested. They recurse no deeper than the tree.
- `stepped` is never more than the step height, and is 0 if the motion is upward. If it's 0, the whole answer is the one that the slide gives with no step height (11).
- `sweep` and `slide` fail just when the motion would end outside the world, whatever the step height. Moving a point is exact, and fails in the same way.
- The rule for edges and corners is the order in which a ray that's moved by a hair would cross the planes between cells.

The compiler also checks that those five queries never allocate. test/water.stet has it check that `each_in` ends and doesn't allocate, given a `visit` that only counts.

The rest is only tested, on generated worlds that are full of ties, with the window around all, some or none of their blocks, and on a small landscape:
- Which kind of block a hit reports, and its distance. Rays are compared with a plain walk through every cell, and sweeps with asking every block.
- Just where a slide stops, which faces it reports, and that it doesn't catch on seams (4). It's compared with sweeping again and again.
- When a box steps, and just where a step ends. It's compared with a plain version on rough ground. test/walking.stet walks over the benchmark's hills, and checks that a step height doesn't slow a slide that meets no wall.
- That a query's whole answer with a filter, including those details, is the one from a copy of the world with the passed blocks erased, and that queries with different filters can run at once (10).
- Everything that `each_in` visits, its order, and that it agrees with `overlaps` (3). It's compared with picking the box's blocks out of `each`.
- Edits match a Map, and keep the world sound (5). After them the tree has just the nodes that its blocks need, each region has just the room that its kinds need, and all other room is free to be used again (6).
- Ground that's built ahead and erased behind stays within 1% of its first size, over 32,768 blocks of travel. With a block left behind it grows by under a byte for each block, and then levels off (6, in test/streaming.stet). Smaller tests show that edits far away don't change this.
- All six queries skip empty space, with a window and without (7, also timed by test/empty_space.stet).
- Worlds with the same cells give the same answers, count of nodes and order of `each`, wherever their windows are (8).
- The area with seven eighths of the blocks is in the window after each drawn history of edits, and distant blocks don't send its queries to the tree's root. test/teleport.stet times all six queries after teleports, and edits that go back and forth, and checks that the memory levels off (6, 9).
- A player on the main area is in the window at any height, and so are outposts once they're joined to it. Drawn teleports give back their memory wherever the pad is. test/ordinary_land.stet times walking at each height and at outposts up to the largest size, and rays after drawn blocks are built and erased (6, 7, 9).
- test/game.stet plays the whole benchmark, and compares a checksum of its answers with the one from before the window was added. It does so again with a filter that passes a kind that isn't there, and checks that passing leaves doesn't double a tick.
- test/water.stet checks that a ray or a slide in passed water takes at most ten times as long as in air, and that `overlaps` is about as quick as a slide. Its water has up to two kinds.
- A new program that adds the package can be proved and released with nothing cached (12). test/release_example.sh releases the first example, and test/prove_all_calls.sh proves a program that makes every call. The scripts in slow/ release each query alone and in drawn mixes, and compare releases with ordinary builds. Run those by hand after you change a proof.

In `get`, `each`, `each_in` and the edits, indexes and arithmetic that the compiler can't prove safe are checked at run time. `stet add` counts guards and loops without using any claims, so its numbers also take in some that are proved as above. A program that says `must terminate` is refused at some of those loops. Nor can your own `claim terminates` be proved of a function that calls `can_see`, though it can for the other queries.
