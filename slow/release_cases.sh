#!/usr/bin/env bash
# Releases README.md's examples, each query alone, all six together, and a program with none. Run it
# from the package's top. It takes about ten minutes.

source test/importers/program.sh
source test/importers/calls.sh

for example in 1 2 3; do
  echo "README.md's example $example"
  check_from_scratch "$(readme_block stet $example)" "$(readme_block text $example)"
done

for query in "${queries[@]}"; do
  echo "just $query"
  clear_calls
  add_query "$query" plain
  check_from_scratch "$(source_of_calls)" "$answers"
done

echo "all six queries, with no filter and with one"
clear_calls
for query in "${queries[@]}"; do add_query "$query" plain; done
for query in "${queries[@]}"; do add_query "$query" passing; done
check_from_scratch "$(source_of_calls)" "$answers"

echo "just block_count"
clear_calls
add_other block_count
check_from_scratch "$(source_of_calls)" "$answers"

echo "all of the package's claims, proved by a program that adds it"
forget_proofs
run_stet prove deps
