#!/usr/bin/env bash
# Releases a program that moves a clause.
source "$(dirname "$0")/fresh_project.bash"

release_a_move text Text '"Scope"' '"Payment"'
