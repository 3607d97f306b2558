#!/bin/sh
# Tests the output and exit codes of the built program, $PROGRAM. It runs in an empty folder.
set -eu

# Runs a command, saves what it prints in the files out and err, and checks its exit code.
expect_exit() {
  expected_code=$1
  shift
  code=0
  "$@" > out 2> err || code=$?
  if [ "$code" != "$expected_code" ]; then
    echo "$*: expected exit code $expected_code, but got $code: $(cat err)"
    exit 1
  fi
}

expect_text() {
  grep -qF -- "$2" "$1" || { echo "expected '$2' in $1, but got: $(cat "$1")"; exit 1; }
}

project=$(dirname "$0")/..
example=$project/example

# The command takes over from a pack that the older writer made.
mkdir old
python3 -B "$project/legacy/pack_writer.py" "$example/old-screens-en.json" old/en.pack
expect_exit 0 "$PROGRAM" "$example/menu.json" "$example/translations" --previous old --out new
diff - out <<'END'
en: 3 screens, 7 of 8 routes kept
  changed: 4 reached order_cheques, and now has a wrong key; order_cheques is gone
  new: 5 reaches buy_airtime
  new: 6 reaches change_pin
  new: 3*98*6 reaches pay_rent
fr: 4 screens, no previous pack
sw: 3 screens, no previous pack
END

expect_exit 0 python3 -B "$project/legacy/menu_walker.py" new/sw.pack name=Amina
expect_text out 'Karibu Amina'

expect_exit 3 "$PROGRAM" "$example/menu.json" "$example/translations" --out new

# In the previous folder, a pipe isn't waited on, and a link counts as what it leads to.
cp -R old cluttered
mkfifo cluttered/pipe
mkdir cluttered/archive
ln -s archive cluttered/latest
set -- "$PROGRAM" "$example/menu.json" "$example/translations" --previous cluttered --out
expect_exit 0 "$@" uncluttered

# A link to a pack, to nothing or out of the folder stops the run.
for target in en.pack nothing ../new/sw.pack; do
  ln -sf "$target" cluttered/linked
  expect_exit 2 "$@" unwritten
  expect_text err linked
  [ ! -s out ] && [ ! -e unwritten ] || { echo "a link to $target was skipped"; exit 1; }
done

# An action keeps the name that it had in the older writer's pack.
mkdir renamed renamed/old renamed/translations
for file in menu.json old-screens-en.json translations/en.json translations/fr.json \
  translations/sw.json; do
  sed 's/pay_water/bills.water/; s/send_money/dépôt/' "$example/$file" > "renamed/$file"
done

python3 -B "$project/legacy/pack_writer.py" renamed/old-screens-en.json renamed/old/en.pack
expect_exit 0 "$PROGRAM" renamed/menu.json renamed/translations --previous renamed/old --out kept
expect_text out 'en: 3 screens, 7 of 8 routes kept'

# If nobody gets the report, there are no packs to ship, and the same command can be run again.
if [ -w /dev/full ]; then
  set -- "$PROGRAM" "$example/menu.json" "$example/translations" --previous old --out unreported
  expect_exit 3 sh -c '"$@" > /dev/full' sh "$@"
  [ ! -e unreported ] || { echo "the packs were saved without their report"; exit 1; }
  expect_text err "the report can't be printed, so no packs were written"
  expect_exit 0 "$@"
  expect_text out 'order_cheques is gone'
fi

# Swapping two actions is refused, and leaves nothing behind.
mkdir swapped
sed 's/send_money/SWAP/; s/buy_airtime/send_money/; s/SWAP/buy_airtime/' "$example/menu.json" \
  > swapped.json
set -- "$PROGRAM" swapped.json "$example/translations" --previous new --out swapped/new
expect_exit 1 "$@"
expect_text out 'WRONG ACTION: 2 reached send_money, and now reaches buy_airtime'
expect_text err reassigned
[ ! -w /dev/full ] || expect_exit 3 sh -c '"$@" > /dev/full' sh "$@"
rmdir swapped

expect_exit 2 "$PROGRAM" missing "$example/translations" --out other
expect_text err 'no such file or folder'

expect_exit 0 "$PROGRAM" --help
expect_text out usage
