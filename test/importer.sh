#!/bin/sh
# Adds the package to a new project as README.md says, and runs the example there. The demo can't
# stand in for this, since it needs no grant and its proofs can see more than an importer's.

set -e
package=$PWD
folder=$(mktemp -d)
trap 'rm -r "$folder"' EXIT
stet new "$folder/user" tool empty >/dev/null
cd "$folder/user"
stet add "$package" parcels/lockers >/dev/null
echo '  may use Random' >>package.stet

sed -n '/^```stet$/,/^```$/p' "$package/README.md" | grep -v '^```' >src/main.stet
test "$(stet run)" = 'door 2 is open'

# An importer can rule out the panic in `confirm` and `cancel` by the test that README.md gives.
cat >src/doors.stet <<'END'
must only panic explicitly

import parcels/lockers { Bank, Reservation }

pub fn finish(edit bank: Bank, take door: Reservation, is_shut: Bool, now: Moment) {
  if bank.status(door.parcel) != :door_open(door.compartment) { panic("it's another bank's") }
  if is_shut { _ = bank.confirm(door, now) } else { bank.cancel(door) }
}
END

stet prove
