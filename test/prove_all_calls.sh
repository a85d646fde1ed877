#!/usr/bin/env bash
# A program that makes every call, with a filter and without, can be proved. It reaches each of the
# package's proofs that any mix of calls does. The scripts in slow/ go on to release such programs.

source test/importers/program.sh
source test/importers/calls.sh

for query in "${queries[@]}"; do add_query "$query" plain; done
for query in "${queries[@]}"; do add_query "$query" passing; done
for call in "${other_calls[@]}"; do add_other "$call"; done
start_program "$(source_of_calls)"

for method in $(sed -nE 's/^pub (simd |inline )*fn World\.([a-z_]+).*/\2/p' "$package/voxels.stet")
do
  grep -qiF "world.$method(" src/main.stet || { echo "calls.sh lacks World.$method"; exit 1; }
done

run_stet prove
