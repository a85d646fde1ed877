#!/usr/bin/env bash
# README.md's first example can be proved and released, and prints what README.md shows.

source test/importers/program.sh

start_program "$(readme_block stet 1)"
run_stet prove
check_release "$(readme_block text 1)"
