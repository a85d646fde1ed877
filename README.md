# voxels
This package casts rays and sweeps boxes through a world of blocks. A game can use it to pick a block, check a line of sight or move a player. Queries skip empty space, and you can edit the world between any two of them, with nothing to rebuild.

## Getting started
Make a program, and add the package to it:

```sh
stet new game tool empty
cd game
stet add PATH/TO/THIS/FOLDER local/voxels
```

Put this in src/main.stet, and run it with `stet run src/main.stet`. It prints the two lines below.

```stet
import local/voxels { Cell, Hitbox, Motion, Point, World }

fn main() {
  var world = World.new()
  world.fill(Cell(-8, -1, -8), Cell(8, -1, 8), 1)  // A floor of block 1.

  // Pick a block, and build on the face that was picked.
  eye = Point.from_blocks(0.5, 1.5, 0.5)
  hit = world.cast(eye, eye.moved(Motion.from_blocks(4.0, -3.0, 0.0))) else return
  Console.print("{hit.cell} is {hit.distance} blocks away")
  if hit.face is some(face) and hit.cell.neighbor(face) is some(cell) { world.set(cell, 2) }

  // Walk into it, with gravity.
  player = Hitbox { low: Point.from_blocks(0.0, 0.0, 0.0), high: Point.from_blocks(0.5, 1.75, 0.5) }
  slid = world.slide(player, Motion.from_blocks(5.0, -1.0, 0.0))

  // The player is on the ground if a block is just under them.
  is_standing = world.overlaps(slid.box.moved(Motion { y: -1 }))
  Console.print("at {slid.box.low.to_blocks()}, on the ground: {is_standing}")
}
```
```text
Cell { x: 2, y: -1, z: 0 } is 2.5 blocks away
at (1.5, 0, 0), on the ground: true
```

demo/main.stet is a longer example, which also draws its world. Run it with `stet run demo/main.stet` in this folder.

**Allow a few minutes for a program's first `stet release`.** On four shared cores it has taken 60 to 90 s for this example, and 85 to 130 s with all six queries. It takes longer on a busy machine. Most of that goes to proving the claims that your calls depend on, which later releases get from the cache. `stet prove deps` proves all of the package's claims, which takes several minutes, but a release doesn't need that.

## The calls
| Call on a World | What it does |
|-|-|
| `get(cell)`, `set(cell, block)`, `erase(cell)` | Reads or changes one cell. A block is any u16, and an empty cell is `none`. |
| `fill(corner, opposite, block)` | Sets every cell of a cuboid. |
| `each(visit)` | Visits every block once, in an order that depends only on which cells have one. It stops if `visit` fails. |
| `cast(from, to)` | Returns the first `Hit` between two points: the cell, block, face, distance and point. |
| `can_see(from, to)` | Says whether `cast` would hit nothing. |
| `sweep(box, motion)` | Moves a box until it would enter a block, and returns the box and the `Hit`. |
| `slide(box, motion)` | Sweeps, and carries on along whatever the box hits. Its answer has the new `box`, and `was_stopped_by(face)`. Given a `step_height`, it can step up a ledge. |
| `overlaps(box)` | Says whether a box overlaps any block. |
| `each_in(box, visit)` | Does what `each` does, for just the blocks that a box overlaps. The box may be as large as the world. |
| `block_count()`, `node_count()`, `storage_bytes()` | Say how large the world is. |

The six calls from `cast` to `each_in` are the *queries*. They never allocate and only read the world, so any number can run at once, as in `parallel.map`. To query on other cores during an edit, give them a copy.

## Positions
A `Cell` is counted in blocks, from -524,288 to 524,287 on each axis. A `Point` or a `Motion` is counted in units, 1,024 to a block, so which block is hit never depends on rounding. `from_blocks` and `to_blocks` convert from and to floats. `from_blocks`, `moved`, `sweep` and `slide` fail with `OutsideWorld` rather than leave the world. The last two do so even if a block would have stopped the box first. Building a `Cell` or a `Point` out of range panics, as does a `Hitbox` with no volume, so check outside numbers with `CellCoordinate.of` or `Coordinate.of`.

## Water, grass and glass
A `Filter` says which kinds of block *count* for a query, and the others are *passed*. Make one with `Filter.passing(kinds)` or `Filter.counting_only(kinds)`. Give it to `cast`, `can_see`, `sweep`, `slide` or `overlaps` after the arguments above, or as in `each_in(box, filter, visit)`. **The whole answer is then what it would be if the passed blocks had been erased.**

```stet
import local/voxels { Cell, Filter, Hitbox, Motion, Point, World }

const grass = 31
const water = 9

fn main() {
  var world = World.new()
  world.fill(Cell(-8, -1, -8), Cell(8, -1, 8), 1)
  world.set(Cell(1, 0, 0), grass)
  world.fill(Cell(2, 0, -2), Cell(5, 2, 2), water)

  // Wade through the grass and into the pond.
  (walking, wet) = (Filter.passing([grass, water]), Filter.counting_only([water]))
  player = Hitbox { low: Point.from_blocks(0.0, 0.0, 0.0), high: Point.from_blocks(0.5, 1.75, 0.5) }
  box = world.slide(player, Motion.from_blocks(3.0, -1.0, 0.0), walking).box
  Console.print("at {box.low.to_blocks()}, in water: {world.overlaps(box, wet)}")
  world.each_in(box, (cell, block) => Console.print("{cell} has {block}"))
}
```
```text
at (3, 0, 0), in water: true
Cell { x: 3, y: 0, z: 0 } has 9
Cell { x: 3, y: 1, z: 0 } has 9
```

A filter takes 8 KB and belongs to no world, so make each one once and keep it. Its list may be empty or have repeats, and `filter.counts(block)` says whether a kind counts.

## Stepping up a ledge
Give `slide` a `step_height`, in units, and a walking box steps onto a ledge that's up to that high. Up is +y. The answer's `stepped` is how many units it rose, or 0, which you can use to smooth the camera. With a filter, write `slide(box, motion, filter, step_height: block_size)`.

```stet
import local/voxels { Cell, Hitbox, Motion, Point, World, block_size }

fn main() {
  var world = World.new()
  world.fill(Cell(-8, -1, -8), Cell(8, -1, 8), 1)
  world.fill(Cell(2, 0, -8), Cell(5, 0, 8), 2)  // A ledge that's one block high.

  var player = Hitbox { low: Point.from_blocks(0.0, 0.0, 0.0), high: Point.from_blocks(0.5, 1.75, 0.5) }
  for _ in 0..3 {
    slid = world.slide(player, Motion.from_blocks(1.0, -0.25, 0.0), step_height: block_size)
    player = slid.box
    Console.print("at {player.low.to_blocks()}, stepped {slid.stepped}")
  }
}
```
```text
at (1, 0, 0), stepped 0
at (2, 1, 0), stepped 1024
at (3, 1, 0), stepped 0
```

When the box is about to be stopped on x or z, the ledge's top is the highest top of the blocks that it meets at that face. It steps up if all of these are so:
- It's standing on a block at that moment, and the slide's motion isn't upward. So a player who's still falling into a dip is stopped by its far side until they land.
- The ledge's top is no more than the step height above the box's bottom. So a step height under `block_size` never makes a step. A negative one panics.
- It hasn't yet stepped in this slide.
- No block above it is in the way of its rise. So a low ceiling prevents a step.
- At the new height, another block wouldn't at once stop it at the same face, and it would still be inside the world.

It then rises straight up to the ledge's top, and carries on with the rest of its x and z motion. That face isn't reported as a stop. Any downward motion ends there, and is reported as stopped by the ground. **A slide that takes no step gives just the answer that it would with no step height.**

## Edges and corners
With a filter, these rules are about just the blocks that count.
- **A ray goes as if it were moved a hair toward +x, far less toward +y, and less still toward +z.** So it always passes from cell to cell through a face, can't slip between blocks that share an edge, and meets the same cells in both directions. One that runs along a plane is in the cells on the high side.
- **A ray's two ends may touch a surface.** Leaving a block's surface, or ending on it, isn't a hit. Heading into it is a hit at distance 0. Only then may another block cover the face that's hit, as when the ray starts on a seam or between two blocks, so ask `get` before you build there.
- **A box may touch blocks,** which isn't overlapping them, and slide along them or through a gap of just its size. When it meets an edge or a corner head on, the rays' rule picks the face. If it meets several blocks at that face, the one with the lowest x, then y, then z is reported.
- **A slide that's stopped on an axis goes no further along it.** So a box that lands and then slides off a ledge ends in the air, though `was_stopped_by(:high_y)` is true. It falls in the next slide, so a long dash can cross a pit.
- **Starting inside a block** is a hit at distance 0, with no face. A box like that doesn't move, so ask `player.overlaps(cell)` before you build.

## Speed
bench/game/main.stet builds a landscape of 50 million blocks, and plays 600 ticks in it with 2,000 players. The world takes 0.3 s to build and 20 MB to hold, and a tick takes under 2 ms. Build it with `stet build bench/game/main.stet`, and give it the argument `leaves` for the last column. These times are from one core of a shared server.

| Call | Calls in a tick | Time for each | Passing leaves |
|-|-:|-:|-:|
| Slide a player by a fraction of a block | 2,000 | 80 ns | 150 ns |
| Pick within 6 blocks, with an edit for every four | 2,000 | 140 ns | 130 ns |
| Line of sight within 64 blocks | 5,000 | 120 ns | 220 ns |
| Ray of up to 1,000 blocks | 500 | 430 ns | 530 ns |
| Sweep a small box up to 32 blocks | 500 | 430 ns | 480 ns |

Passed blocks take time. Passing leaves at most doubles that tick. In passed water, a ray of 50 blocks or a swimmer's slide takes at most ten times as long as in air, and a ray through a mix of more than four kinds at most twenty times. `overlaps` on a player is about as quick as a slide.

A step height costs nothing if you don't give one, and next to nothing in a slide that meets no wall. A slide that does meet one is worked out twice, and takes about 750 ns if it steps.

### Where queries are fast
Those times hold in the *window*, which is one cuboid of the world that the package keeps a shortcut to. It grows, shrinks and moves by itself as you build and erase, and you can't place it.

**An area that has seven eighths of the world's blocks is in the window,** at any height, whatever was built and erased before. An area is a group of blocks with no gap of over 256 in it, so an outpost is fast as soon as it's joined to home. For a teleport, just load the new land and erase the old, in either order. Until one area has that much, any of them may be slower. The rule has these limits:
- The area has to be built up. It needs at least 256 blocks, in more than one 16 x 16 x 16 region, and on average 64 for each region of the cuboid around it. A thin tower or road that takes it past that may be left out. The world also needs over two blocks for each node, which only a great many scattered blocks would spoil.
- That cuboid can have at most 2,097,152 regions, which is 16,384 blocks square for land from y = 0 to 31. **Once the area is past that size, even land that was fast can become slow.**
- The window also covers the 16 blocks above the area, unless that would take it past the same limit, as it does for such land over 13,376 square. Walking is then slower within two blocks of the cuboid's top.
- Some of an area's newest blocks may be slow until later edits, if it keeps growing at nearly the largest size or stray blocks keep stretching the window. So may parts of one that's made by joining areas none of which was the largest.

To place the window, an edit now and then takes longer: about 0.1 ms for each million blocks of solid land, or up to 1 ms for each million if the window moves. Editing two areas in turn doesn't make it go back and forth.

### What's slower
These calls give the same answers in two to ten times as long:
- Any query outside the window, as in a world of scattered blocks, or on all but one of several distant islands.
- A ray that starts outside the window, or has gone about 2,000 blocks in it.
- A slide whose box is partly outside the window, as it may be at the very edge of a land.
- Any other ray or box that's partly outside the window, if it reaches as far out as some block that's there. An erased block can go on counting until later edits, but only if a wide area is about as far out as it was, or further.
- Any query whose box is over 4 blocks wide, or moves over 80.

**While a block stands high in the sky, long upward rays may be slower,** by about 5 ns for each 16 blocks up to it. The same goes for a block that's far below or to the side. Rays from the ground are fast again as soon as it's erased, but **a ray down from high in the sky can stay slower.** From 900 blocks up, one took 445 ns, against 130 before the block was set.

## Memory
In the window, each 16 x 16 x 16 region with any block takes 1 KB, or half that if it's full. A 4 x 4 x 4 region takes no more for one kind of block and two stray ones, 24 bytes more for up to four kinds, and 128 for any others.

Erasing blocks or replacing kinds frees their room for later edits. The window also gives its room back to the system once it needs under half of it, so a teleport frees the old land's wherever you arrive. The rest is kept, and comes to 0.5 MB after a plain land 2,048 blocks square.

`fill` has no limit, and stores every region that it's given, so a floor of 1,024 x 1,024 takes 4.5 MB. **Running out of memory ends the program,** and can't be caught. A floor as wide as the world will do that, so check a size that comes from a player.

## What's proved, and what's only tested
The claims are in voxels.stet. The numbers here are those of the rules in NOTES.md.

**The proofs stop at the edits.** What's proved about a query's answer assumes that the world is *sound*, which means that the window and the other shortcuts agree with the stored blocks. A new world is proved to be sound. That `set`, `fill` and `erase` keep it so, change the right cells and don't panic is only tested.

These are proved for a sound world, with any filter or none. Here a block is one that `get` finds and the filter counts (10).
- `cast` reports the first cell with a block that the ray passes through, and the face and the point at which it enters, or nothing if there's no such cell (1). `can_see` says whether there's none.
- Both follow the one rule for edges and corners, and if I can see you then you can see me (2).
- `sweep` stops at the first block in the box's way, by the same rule, and goes all the way if there's none. A box that starts in no block passes through none, and ends in none, even after its place is rounded (3).
- `sweep` is only stopped by a block that the box would have entered, and never at a face that another block covers (4).
- `slide` leaves a box where it is if it starts in a block. Any other box ends in no block, at a place that it can reach without passing through one, even if it steps (3).
- Apart from a step's rise, a slide goes no further than its motion on any axis. It never raises a box by more than its upward motion or the step height, whichever is more (11).
- A slide goes all the way, with no step, if there's no block in the cuboid around its move. **If there is one, as when gravity presses a player to the ground, that the box moves at all is only tested.**
- `overlaps` says whether a box is in any block, and `sweep` and `slide` find a box stuck just when it is (3).

These are proved for any world.
- A filter counts just the kinds that its list says.
- No edit runs forever, and nor does `cast`, `can_see`, `sweep`, `slide` or `overlaps`. The compiler also checks that those five never allocate, and that `each_in` ends without allocating if its `visit` only counts.
- Those five queries can only panic in reading a stored node or block, or, for those with a box, by running out of stack. That neither happens is only tested.
- `stepped` is never more than the step height, and is 0 if the motion is upward. If it's 0, the whole answer is the one that the slide gives with no step height (11).
- `sweep` and `slide` fail just when the motion would end outside the world, whatever the step height. Moving a point is exact, and fails in the same way.
- The rule for edges and corners is the order in which a ray that's moved by a hair would cross the planes between cells.

The rest is only tested, much of it against slow, plain versions on generated worlds that are full of ties. The tests check:
- Which kind of block a hit reports, and its distance.
- Just where a slide stops, which faces it reports, that it doesn't catch on seams (4), and when and where it steps.
- That a filter gives the same answer in those details too as erasing the passed blocks would (10), and that queries can run at once.
- What `each_in` visits and in what order, and that it agrees with `overlaps` (3).
- That edits change the right cells (5), and that erasing frees their room, even over long travels and teleports (6).
- That worlds with the same cells give the same answers, wherever their windows are (8).
- That queries skip empty space (7), that the main area is fast after generated histories of edits (9), and that filters and step heights cost no more than Speed says. No test times water of more than two kinds.
- That a new program which adds the package can be proved and released with nothing cached (12).

In `get`, `each`, `each_in` and the edits, indexes and arithmetic that the compiler can't prove safe are checked at run time. `stet add` counts such guards, and loops, without using any claims, so its numbers include some that are proved as above. A program that says `must terminate` is refused at some of those loops. Nor can your own `claim terminates` be proved of a function that calls `can_see`, though it can for the other queries.

## Changing the package
Start with voxels.stet. src/tree.stet stores the blocks, in a tree whose 64-bit words each mark the occupied parts of a 4 x 4 x 4 region, and src/placing.stet explains how the window is placed. The claims' words are defined in src/contents.stet, src/filtered.stet, src/path.stet, src/moves.stet and src/routes.stet.

Check a change with `stet prove --thorough` and `stet test --thorough --scripts`. The tests are in src/ and tests/, and the scripts in test/ check speed, memory and a user's release. After you change a proof, also run the scripts in slow/, which release many more programs.
