# Proves and releases new programs that add this package, as a user would. A script sources this
# from the package's top.

set -euo pipefail

package=$PWD
scratch=$(mktemp -d)
trap 'rm -rf "$scratch"' EXIT
export STET_CACHE=$scratch/cache

# Runs stet, and shows what it printed if it fails. Proofs use every core, so they give way to the
# scripts that are timing queries beside them.
run_stet() {
  nice -n 19 stet "$@" > "$scratch/log" 2>&1 || { cat "$scratch/log"; exit 1; }
}

forget_proofs() { rm -rf "$STET_CACHE" "$scratch/program/proofs"; }

# Makes a program from this source, with nothing cached, and goes into its folder.
start_program() {
  cd "$scratch"
  rm -rf program
  run_stet new program tool empty
  cd program
  run_stet add "$package" local/voxels
  printf '%s\n' "$1" > src/main.stet
  forget_proofs
}

# The program's release has to print these lines.
check_release() {
  run_stet release
  out/main | diff <(printf '%s\n' "$1") -
}

# Prints a fenced block of README.md, given its language and which of those it is, from 1.
readme_block() {
  awk -v fence='```'"$1" -v wanted="$2" '
    $0 == "```" { is_inside = 0 }
    is_inside { print }
    $0 == fence && ++count == wanted { is_inside = 1 }
  ' "$package/README.md"
}

# Given a source and its lines, checks the ordinary build, the proof and the release, and starts
# each with nothing cached.
check_from_scratch() {
  start_program "$1"
  run_stet build
  tmp/main | diff <(printf '%s\n' "$2") -
  forget_proofs
  run_stet prove
  forget_proofs
  local began=$SECONDS
  check_release "$2"
  echo "  released in $((SECONDS - began)) s"
}
