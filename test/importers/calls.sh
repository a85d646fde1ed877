# Writes a program that puts kind 1 at (3, 0, 0) and then makes any mix of the package's calls,
# along with the lines that it has to print.

queries=(cast can_see sweep slide overlaps each_in)
other_calls=(get each block_count sizes edits filters geometry step)

# These are the program's `statements` so far, and their `answers`.
clear_calls() { statements='' answers=''; }
clear_calls

# Adds a statement, and the line that it prints, if any.
add_statement() {
  statements+="  $1"$'\n'
  if [[ ${2:-} ]]; then answers+=${answers:+$'\n'}$2; fi
}

add_value() { add_statement "Console.print(\"{$1}\")" "$2"; }

# Adds one of `queries`, either `plain` or with a filter that's `passing` the block.
add_query() {
  local filter=''
  if [[ $2 == passing ]]; then filter=', voxels.Filter.passing([1])'; fi

  local add=add_value code plain passing
  case $1 in
    cast)
      code="world.cast(at(0.5, 0.5, 0.5), at(9.5, 0.5, 0.5)$filter)?.distance else -1.0"
      plain=2.5 passing=-1 ;;
    can_see)
      code="world.can_see(at(0.5, 0.5, 0.5), at(9.5, 0.5, 0.5)$filter)"
      plain=false passing=true ;;
    sweep)
      code="world.sweep(player(), motion(9.0, 0.0, 0.0)$filter).box.low.to_blocks()"
      plain='(2.5, 0, 0)' passing='(9, 0, 0)' ;;
    slide)
      code="world.slide(player(), motion(9.0, 0.0, 0.25)$filter).box.low.to_blocks()"
      plain='(2.5, 0, 0.25)' passing='(9, 0, 0.25)' ;;
    overlaps)
      code="world.overlaps(player()$filter)"
      plain=false passing=false ;;
    each_in)
      add=add_statement
      code="world.each_in(everywhere()$filter, (cell, _) => Console.print(\"{cell}\"))"
      plain='Cell { x: 3, y: 0, z: 0 }' passing='' ;;
  esac

  $add "$code" "${!2}"
}

# Adds one of `other_calls`.
add_other() {
  case $1 in
    get) add_value 'world.get(Cell(3, 0, 0)) else 0' 1 ;;
    each) add_statement 'world.each((_, block) => Console.print("{block}"))' 1 ;;
    block_count) add_value 'world.block_count()' 1 ;;
    sizes) add_value 'world.node_count() > 0 and world.storage_bytes() > 0' true ;;
    edits)
      add_statement 'world.fill(Cell(0, 9, 0), Cell(0, 9, 0), 2)'
      add_value 'world.erase(Cell(0, 9, 0)) else 0' 2 ;;
    filters) add_value 'voxels.Filter.counting_only([1]).counts(2)' false ;;
    geometry)
      add_value 'player().moved(motion(3.0, 0.0, 0.0)).overlaps(Cell(3, 0, 0))' true
      add_value 'Cell(0, 0, 0).center().motion_to(at(1.5, 0.5, 0.5)).x' 1024
      add_value 'Cell(0, 0, 0).neighbor(:high_x) == Cell(1, 0, 0)' true ;;
    step)
      add_statement 'world.set(Cell(2, -1, 0), 1)'
      add_value 'world.slide(player(), motion(3.0, 0.0, 0.0), step_height: 1024).stepped' 1024
      add_statement '_ = world.erase(Cell(2, -1, 0))' ;;
  esac
}

source_of_calls() {
  cat <<END
import local/voxels { Cell, Hitbox, Motion, Point, World }

pub fn at(x: F64, y: F64, z: F64) -> Point { Point.from_blocks(x, y, z) }
pub fn motion(x: F64, y: F64, z: F64) -> Motion { Motion.from_blocks(x, y, z) }
pub fn player() -> Hitbox { Hitbox { low: at(0.0, 0.0, 0.0), high: at(0.5, 1.75, 0.5) } }

pub fn everywhere() -> Hitbox {
  edge = F64(voxels.world_radius)
  Hitbox { low: at(-edge, -edge, -edge), high: at(edge, edge, edge) }
}

fn main() {
  var world = World.new()
  world.set(Cell(3, 0, 0), 1)
$statements}
END
}
