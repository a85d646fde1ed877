# voxels
Casts rays and sweeps boxes through a world of blocks that you can edit between any two queries. Use it to pick a block, check a line of sight or move a player. The world is a tree in which each 64-bit word marks the occupied parts of a 4 x 4 x 4 region, so queries skip empty space, and there's nothing to rebuild after an edit.

Add it to your program with `stet add PATH/TO/THIS/FOLDER local/voxels`.

```stet
import local/voxels { Cell, Hitbox, Motion, Point, World }

fn main() {
  var world = World.new()
  world.fill(Cell(-8, -1, -8), Cell(8, -1, 8), 1)  // A floor of block 1.

  // Pick a block, and build on the face that was picked.
  eye = Point.from_blocks(0.5, 1.5, 0.5)
  hit = world.cast(eye, eye.moved(Motion.from_blocks(4.0, -3.0, 0.0))) else return
  Console.print("{hit.cell} is {hit.distance} blocks away")
  if hit.face is some(face) and hit.cell.neighbor(face) is some(cell) { world.set(cell, 2) }

  // Walk into it, with gravity.
  player = Hitbox { low: Point.from_blocks(0.0, 0.0, 0.0), high: Point.from_blocks(0.5, 1.75, 0.5) }
  slid = world.slide(player, Motion.from_blocks(5.0, -1.0, 0.0))
  Console.print("at {slid.box.low.to_blocks()}, on the ground: {slid.was_stopped_by(:high_y)}")
}
```
```text
Cell { x: 2, y: -1, z: 0 } is 2.5 blocks away
at (1.5, 0, 0), on the ground: true
```

demo/main.stet is a longer example, which also draws its world. Run it with `stet run demo/main.stet`.

| Call on a World | What it does |
|-|-|
| `get(cell)`, `set(cell, block)`, `erase(cell)` | Reads or changes one cell. A block is any u16, and an empty cell is `none`. |
| `fill(corner, opposite, block)` | Sets every cell of a cuboid, up to 64 at a time. |
| `each(visit)` | Visits every block. |
| `cast(from, to)` | Returns the first `Hit` between two points: the cell, block, face, distance and point. |
| `can_see(from, to)` | Says whether `cast` would hit nothing. |
| `sweep(box, motion)` | Moves a box until it would enter a block, and returns the box and the `Hit`. |
| `slide(box, motion)` | Sweeps, and carries on along whatever the box hits. |
| `block_count()`, `node_count()`, `storage_bytes()` | Say how large the world is. |

Queries only read the world, so any number can run at once, as in `parallel.map`. To query on other cores during an edit, give them a copy.

## Positions
A `Cell` is counted in blocks, from -524,288 to 524,287 on each axis. A `Point` or a `Motion` is counted in units, 1,024 to a block, so which block is hit never depends on rounding. `from_blocks` and `to_blocks` convert from and to floats. `from_blocks`, `moved`, `sweep` and `slide` fail with `OutsideWorld` rather than leave the world. Building a `Cell` or a `Point` out of range panics, as does a `Hitbox` with no volume, so check outside numbers with `CellCoordinate.of` or `Coordinate.of`.

## Edges and corners
- **A ray goes as if it were moved a hair toward +x, far less toward +y, and less still toward +z.** So it always passes from cell to cell through a face, can't slip between blocks that share an edge, and meets the same cells in both directions. One that runs along a plane is in the cells on the high side.
- **A ray's two ends may touch a surface.** Leaving a block's surface, or ending on it, isn't a hit. Heading into it is a hit at distance 0.
- **A box may touch blocks,** and slide along them or through a gap of just its size. When it meets an edge or a corner head on, the rays' rule picks the face. If it meets several blocks at that face, the one with the lowest x, then y, then z is reported.
- **Starting inside a block** is a hit at distance 0, with no face. A box like that doesn't move, so ask `player.overlaps(cell)` before you build.

## Speed
bench/game/main.stet builds a landscape of 50 million blocks with caves, ore, trees and houses, and plays 600 ticks in it with 2,000 players. The world takes 0.3 s to build and 20 MB to hold, and a tick takes under 2 ms. Build it with `stet build bench/game/main.stet`. On one core of a shared server, including the game's own work:

| Call | Calls in a tick | Time for each |
|-|-:|-:|
| Slide a player by a fraction of a block | 2,000 | 100 ns |
| Pick within 6 blocks, with an edit for every four | 2,000 | 165 ns |
| Line of sight within 64 blocks | 5,000 | 150 ns |
| Ray of up to 1,000 blocks | 500 | 490 ns |
| Sweep a small box up to 32 blocks | 500 | 500 ns |

Those times come from the *window*, a grid that leads straight to the tree's lowest nodes. It covers one built-up cuboid of the world, and grows and moves by itself as you build. Some calls go down from the tree's root, which gives the same answers in two to five times as long:
- Any that starts outside the window, as in a world of scattered blocks, or on all but one of several distant islands.
- A ray that has gone about 2,000 blocks in the window, and a ray or a sweep that leaves it when there are blocks outside.
- A sweep of a box that's over 4 blocks wide, or that moves over 80.

bench/main.stet times some unusual worlds. Among 100,000 blocks that are scattered through the whole world, a ray across it takes 4 µs and a sweep 12 µs.

Memory depends on how mixed the blocks are. In the window, each 16 x 16 x 16 region with any block takes 1 KB, or half that if it's full. A 4 x 4 x 4 region takes no more for one kind of block and two stray ones, 24 bytes more for up to four kinds, and 128 for any others.

## What's proved, and what's tested
Proved, for every input:
- The rule for ties puts the three axes in one order, and a ray's way back crosses tied planes in the opposite order. That the queries follow this rule is only tested.
- The masks that select a range of a node's slots, and that mirror a node, have exactly the right bits.
- Moving a point is exact, and fails just when it would leave the world.

The compiler also checks that `cast`, `can_see`, `sweep` and `slide` never allocate.

The queries and the tree themselves are only tested, on generated worlds that are full of ties, with the window around all, some or none of their blocks, and on a small landscape:
- Rays give the same block, face, point and distance as a plain walk through every cell, and sight is mutual.
- Sweeps and slides give the same answers as asking every block. A box never ends in a block or passes through one, and doesn't catch on seams.
- Edits match a Map. After them the tree has just the nodes that its blocks need, and all other room is free to be used again.
- Rays and sweeps across the whole world skip its empty space.
- test/game.stet plays the whole benchmark, and compares a checksum of its answers with the one from before the window was added.

Indexes and arithmetic that the compiler can't prove safe are checked at run time.
