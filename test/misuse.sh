#!/bin/sh
# Checks what README.md says the compiler enforces. Each misuse is put in a small program that
# imports the package as a user would, and has to be refused with the error that's named for it.

folder=tmp/misuse
mkdir -p $folder || exit 1
trap 'rm -r $folder' EXIT
status=0

# Checks a program that has these lines, and leaves what the compiler said in $folder/report.
check() {
  {
    echo 'import bytes'
    echo 'import json'
    echo 'import lockers { Bank, Dimensions, Receipt, Reservation }'
    echo 'pub fn use(edit bank: Bank, receipt: Receipt, size: Dimensions, now: Moment) {'
    printf '  %s\n' "$@"
    echo '}'
  } >$folder/user.stet
  stet check $folder/user.stet >$folder/report 2>&1
}

complain() {
  echo "$1"
  cat $folder/user.stet $folder/report
  status=1
}

# Usage: refused WHAT ERROR LINE...
refused() {
  what=$1 error=$2
  shift 2
  if check "$@" || ! grep -q "user.stet:.*: error: $error" $folder/report; then
    complain "Expected the error $error for $what:"
  fi
}

open=':reserved(door) = bank.reserve("a", size, now) else return'
open_var="$open; var mine = door"

# If fair use were refused too, the rest would show nothing.
check "$open_var" \
  'if mine.compartment == 0 { _ = bank.cancel(mine) } else { _ = bank.confirm(mine, now) }' \
  'Console.print("{receipt.assignment} {receipt.code.expose()}")' \
  || complain 'Expected fair use to compile:'

# An open door ends in one confirmed or canceled deposit, of that parcel in that compartment.
refused 'dropping a reservation' not-finished "$open" 'Console.print("{door.compartment}")'
refused 'dropping it on one path' not-finished "$open" \
  'if door.compartment == 0 { _ = bank.cancel(door) }'
refused 'dropping it by a failure' not-finished "$open" \
  '_ = bank.collect("000000", now)' '_ = bank.cancel(door)'
refused 'ignoring the answer' not-finished '_ = bank.reserve("a", size, now)'
refused 'taking it apart' not-yours "$open" 'Reservation { .. } = take door'
refused 'finishing it twice' use-after-move "$open" \
  '_ = bank.confirm(door, now) catch _ { return }' '_ = bank.cancel(door)'
refused 'changing its compartment' private-field "$open_var" \
  'mine.compartment = 1' '_ = bank.cancel(mine)'
refused 'changing its parcel' private-field "$open_var" 'mine.parcel = "b"' '_ = bank.cancel(mine)'
refused 'forging one' private-field '_ = bank.cancel(Reservation { parcel: "a", compartment: 0 })'

# Nor can the reservations that a restart hands back be dropped.
restore='var (again, doors) = Bank.restore("save", "key", bank.stamp())'
check "$restore" 'for door in take doors { _ = again.cancel(door) }' \
  || complain 'Expected a fair restart to compile:'
refused 'dropping the restored doors' not-finished "$restore" 'again.expire(now)'
refused 'ignoring them' not-finished '(again, _) = Bank.restore("save", "key", bank.stamp())' 'bank = again'
refused 'finishing only one' not-finished "$restore" \
  'if doors.pop() is some(door) { _ = again.cancel(door) }'
refused 'clearing them' 'unmet-trait: .* must be finished' "$restore" 'doors.clear()' \
  'for door in take doors { _ = again.cancel(door) }'
refused 'asking for them again' not-public \
  'for door in take bank.reservations() { _ = bank.cancel(door) }'

# A caller can't set the revision, or get a save's contents unencrypted.
refused 'setting the revision' private-field 'bank.revision = 0'
refused "setting a stamp's revision" private-field 'var stamp = bank.stamp()' 'stamp.revision = 0'
refused 'reading the contents' not-public '_ = bank.saved()'

# A copy of a bank would give out the same compartments, and accept the same codes, again. Its
# sealed Map happens to prevent a copy too, so this asks for the reason that doesn't depend on that.
refused 'copying a bank' 'unmet-trait: `Bank` is a `unique` type' \
  'var twin = copy bank' 'twin.expire(now)'

# A code can only be read by `expose`.
refused 'printing a code' not-printable 'Console.print("{receipt.code}")'
refused 'printing a receipt' not-printable 'Console.print("{receipt}")'
refused 'printing a bank' not-printable 'Console.print("{bank}")'
refused 'comparing codes' not-comparable '_ = receipt.code == receipt.code'
refused 'encoding a code as JSON' unmet-trait '_ = json.encode(receipt.code)'
refused 'encoding a code as bytes' unmet-trait '_ = bytes.encode(receipt.code)'
refused "reading a code's field" private-field '_ = receipt.code.number'
refused "asking for a code's value" not-public '_ = receipt.code.value()'

# That covers the ways that exist today, and this covers a method that's added later.
methods=$(stet doc lockers.stet --quiet | sed -n 's/^pub fn PickupCode\.\([a-z_0-9]*\).*/\1/p')
if [ "$methods" != expose ]; then
  echo "Expected expose to be a code's only public method, but found:" $methods
  status=1
fi

exit $status
