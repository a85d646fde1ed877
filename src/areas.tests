import random

// A level square of chunks. Its place and its width are counted in chunks.
fn square(x: Int, y: Int, z: Int, width: Int, block_count: Int) -> List<Tally> {
  List.filled_by(width * width, n => Tally {
    corner: Cell(16 * (x + n % width), 16 * y, 16 * (z + n / width)),
    block_count,
  })
}

fn bounds_of(chunks: [Tally]) -> Bounds {
  var bounds = chunks[0].bounds()
  for chunk in chunks { bounds = bounds.joined(chunk.bounds()) }
  bounds
}

test "of two lands, the main area is the whole of the larger, however far apart they are" {
  (x, z) = each((33, 0), (0, -33), (250, 250), (-1250, 0), (30_000, -30_000))
  smaller = square(0, 0, 0, 16, 4096) + square(0, 1, 0, 16, 6)
  larger = square(x, 0, z, 16, 4096) + square(x, 1, z, 16, 7)
  expect main_area(smaller + larger).plot == bounds_of(larger)
  expect main_area(larger + smaller).plot == bounds_of(larger)
}

test "a gap of 256 cells doesn't divide an area" {
  chunks = square(0, 0, 0, 1, 4096) + square(17, 0, 0, 1, 1)
  expect main_area(chunks).plot == bounds_of(chunks)
}

test "a tower or a road doesn't crowd out the land that it's on" {
  land = square(0, 0, 0, 16, 256) + square(0, 1, 0, 16, 6)
  (x, y, z) = each((0, 1, 0), (1, 0, 1), (1, 1, 1))
  thin = List.filled_by(500, n => square(8 + n * x, 2 + n * y, 8 + n * z, 1, 16)[0])
  area = main_area(thin + land).plot else panic("the land is worth a window")
  expect area.joined(bounds_of(land)) == area and is_worth_it(area, blocks_in(thin + land))
}

test "stray blocks don't crowd out a long, narrow land" (seed: Int) {
  var rng = random.new(seed)
  land = List.filled_by(200, x => square(x, 0, 0, 1, 256)[0])
  strays = List.filled_by(30, _ => {
    square(rng.between(-50, 250), rng.between(1, 20), rng.between(-20, 20), 1, 1)[0]
  })

  area = main_area(strays + land).plot else panic("the land is worth a window")
  expect area.joined(bounds_of(land)) == area
}

test "blocks that are spread thinly have no main area" {
  expect main_area(square(0, 0, 0, 20, 4)).plot is none
}
