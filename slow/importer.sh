#!/bin/sh
# Adds the package to a new project as README.md says, and runs its examples there. The demo can't
# stand in for this, since it needs no grant and its proofs can see more than an importer's.
# Run it from the package's folder. Nearly all of its time goes to `stet add`, which proves claims.

set -e
package=$PWD
folder=$(mktemp -d)
trap 'rm -r "$folder"' EXIT
stet new "$folder/user" tool empty >/dev/null
cd "$folder/user"
stet add "$package" parcels/lockers >/dev/null
echo '  may use Random' >>package.stet

example() {
  awk -v wanted="$1" '/^```/ { inside = /stet/ && ++seen == wanted; next } inside' \
    "$package/README.md" >src/main.stet
}

# Prints an example that README.md only links to, with the import that a user would write.
linked() {
  sed 's|^import lockers|import parcels/lockers|' "$package/examples/$1"
}

example 1
test "$(stet run)" = 'door 2 is open'

# The second example stops with a door open, and confirms that deposit in its next run only.
example 2
sed -i 's/^  may run nothing$/&\n  may edit bank.save, bank.revision/' package.stet
stet build --dev -o tmp/kiosk >/dev/null
export LOCKER_KEY=3f9a1c0e7b5d42688e01aa97c4f2d65b
test "$(tmp/kiosk install)" = 'door 0 opens'
cp bank.save first.save
tmp/kiosk | grep -qx 'send [0-9]\{6\} to the recipient of parcel-1'
output=$(tmp/kiosk)
test -z "$output"
tmp/kiosk install 2>&1 | grep -q 'stored here already'
cp first.save bank.save
tmp/kiosk 2>&1 | grep -q 'older than the lowest revision'

# The third is a module for tasks to share, which examples/shared_bank.tests runs.
linked shared_bank.stet >src/shared_bank.stet

# The fourth is granted one extension, and refused the next.
linked more_time/main.stet >src/main.stet
stet run >tmp/answers
head -n 1 tmp/answers | grep -qx "it's in 0 until .*Z"
test "$(tail -n +2 tmp/answers)" = "we can't keep it that long"

# An importer has nothing to prove about a reservation before it calls `confirm` or `cancel`.
cat >src/doors.stet <<'END'
must only panic explicitly

import parcels/lockers { Bank, Reservation }

pub fn finish(edit bank: Bank, take door: Reservation, is_shut: Bool, now: Moment) {
  if is_shut { _ = bank.confirm(door, now) } else { _ = bank.cancel(door) }
}
END

stet prove
