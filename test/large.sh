#!/bin/sh
# Runs the built program, $PROGRAM, on large fleets. It starts in an empty folder.
set -eu

# fleet SERVICES RELEASES CALLS BEHIND AHEAD
# The services form a ring, and each calls the next CALLS. Release r works with the releases from
# r - BEHIND to r + AHEAD.
fleet() {
  awk -v services="$1" -v releases="$2" -v calls="$3" -v behind="$4" -v ahead="$5" 'BEGIN {
    for (s = 0; s < services; s++) {
      printf "service s%d from 1 to %d\n", s, releases
      for (r = 1; r <= releases; r++) {
        printf "release %d\n", r
        oldest = r > behind ? r - behind : 0
        for (c = 1; c <= calls; c++)
          printf "calls s%d >=%d <%d\n", (s + c) % services, oldest, r + ahead + 1
      }
    }
  }'
}

# with_database RELEASES
# Adds a database to the fleet on standard input. Each release works only with the same one of it.
with_database() {
  awk '{ print } $1 == "release" { printf "calls db %d.x\n", $2 }'
  echo "service db from 1 to $1"
  seq -f 'release %g' "$1"
}

# expect_plan EXIT_CODE COUNT PATTERN [OPTIONS]
# Plans standard input, in at most 30 s of processor time, and expects COUNT lines to match.
expect_plan() {
  code=0
  (ulimit -t 30 && exec "$PROGRAM" ${4-} -) > out || code=$?
  count=$(grep -c -- "$3" out) || true
  if [ "$code" != "$1" ] || [ "$count" != "$2" ]; then
    echo "expected exit code $1 and $2 lines with '$3', but got $code and $count"
    exit 1
  fi
}

# Neighbors can be one release apart, so 1,000 services climb ten releases together.
fleet 1000 10 5 1 1 | expect_plan 0 1000 '-> 10$'

# The same fleet is refused if its very last call is lost, and accepted if that says none.
fleet 1000 10 5 1 1 | sed '$d' | expect_plan 2 0 ''
fleet 1000 10 5 1 1 | sed '$s/>=.*/none/' | expect_plan 0 1000 '-> 10$'

# Each service needs the next to go first, and one bridge frees them all.
fleet 1000 2 1 0 1 | expect_plan 1 1 '^Bridge release needed'

# Neighbors have to match exactly, so every second service needs a bridge.
fleet 200 2 1 0 0 | expect_plan 1 100 '^Bridge release needed'

# Each of 400 services is tied to the database's major version, so each needs a bridge.
fleet 400 5 0 0 0 | with_database 5 | expect_plan 1 400 '^Bridge release needed'

# If they also call each other in a ring, each can stop at its bridge until its callee has moved, and
# only the range that closes the ring is widened.
fleet 300 5 1 1 1 | with_database 5 | expect_plan 1 1 '^  Widen'

# A stuck fleet gets its advice in time whether it has many services, calls or releases, whichever
# way its services wait, and whether or not they all share a database.
for size in '300 5 2' '150 10 5' '20 50 2'; do
  releases=$(echo "$size" | cut -d ' ' -f 2)
  for slack in '0 0' '0 1' '1 0' '1 1'; do
    echo "fleet $size $slack"
    fleet $size $slack | with_database "$releases" | expect_plan 1 1 '^Once '
    if [ "$slack" != '1 1' ]; then fleet $size $slack | expect_plan 1 1 '^Once '; fi
  done
done

# with_required
# Marks a quarter of the releases on standard input as required, and not the same in each service.
with_required() {
  awk '$1 == "service" { s++ }
    $1 == "release" && (s + $2) % 4 == 0 { $0 = $0 " required" }
    { print }'
}

# Each of 200 services has two required releases between its first and its tenth, and runs both.
fleet 200 10 5 1 1 | with_required | expect_plan 0 400 '(required stop)$'
fleet 200 10 1 0 1 | with_required | expect_plan 1 400 '(required stop)$'
fleet 200 10 2 0 0 | with_required | expect_plan 1 400 '(required stop)$'

# Each is tied to the database's major version, so it needs a bridge in each of its three stretches.
fleet 200 10 0 0 0 | with_database 10 | with_required | expect_plan 1 600 '^Bridge release needed'

# Neighbors can be two releases apart, so none of 1,000 services has to run its fifth.
fleet 1000 10 5 2 2 | expect_plan 0 0 '-> 5 ' "$(seq -f '--avoid s%g@5' 0 999)"

# If they can only be one apart, every second service needs a bridge in its place.
fleet 200 10 1 1 1 | expect_plan 1 100 '^Bridge release needed' "$(seq -f '--avoid s%g@5' 0 199)"
