#!/bin/sh
# Runs test/large_school.py at a size whose sheet needs more than the usual CPU limit. It takes the
# same settings: PROGRAM, PORT, URL, and an empty database in DATABASE_URL.
set -e
STUDENTS=20000 FULL_RECORDS=60 exec "$(dirname "$0")/../test/large_school.py" "$@"
