#!/bin/sh
# Runs test/large_school.py with a grading whose 300 students all have full records. It takes the
# same settings as huge_school.sh.
set -e
STUDENTS=700 FULL_RECORDS=320 exec "$(dirname "$0")/../test/large_school.py" "$@"
