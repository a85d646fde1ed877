#!/usr/bin/env bash
# Proves and releases programs that make different sets of queries, each with drawn filters and
# other calls. Run it from the package's top, as `slow/release_mixes.sh [COUNT [SEED]]`. Each takes
# about half a minute, and a COUNT of 64 tries every set.

source test/importers/program.sh
source test/importers/calls.sh

count=${1:-8}
seed=${2:-$RANDOM}
echo "seed $seed"
RANDOM=$seed
modes=(plain passing)

# `chosen` has a bit for each query. An odd stride comes to all 64 sets before it repeats one.
chosen=$((RANDOM % 64))
stride=$((RANDOM % 64 | 1))
for ((made = 0; made < count; made++)); do
  chosen=$(((chosen + stride) % 64))
  clear_calls
  for index in "${!queries[@]}"; do
    if ((chosen >> index & 1)); then
      mode=${modes[RANDOM % 2]}
      add_query "${queries[index]}" "$mode"
      printf '%s ' "${queries[index]}:$mode"
    fi
  done

  for call in "${other_calls[@]}"; do
    if ((RANDOM % 2)); then
      add_other "$call"
      printf '%s ' "$call"
    fi
  done

  echo
  add_statement 'Console.print("done")' done
  start_program "$(source_of_calls)"
  run_stet prove
  check_release "$answers"
done
