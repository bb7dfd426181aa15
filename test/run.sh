#!/bin/sh
# Tests the output and exit codes of the built program, $PROGRAM. It runs in an empty folder.
set -eu

# Runs a command, saves what it prints in the files out and err, and checks its exit code.
expect_exit() {
  expected_code=$1
  shift
  code=0
  "$@" > out 2> err || code=$?
  if [ "$code" != "$expected_code" ]; then
    echo "$*: expected exit code $expected_code, but got $code: $(cat err)"
    exit 1
  fi
}

expect_text() {
  grep -qF -- "$2" "$1" || { echo "expected '$2' in $1, but got: $(cat "$1")"; exit 1; }
}

example=$(dirname "$0")/../example

expect_exit 0 "$PROGRAM" statement "$example" --on 2027-01-08
expect_text out '1,921.25'

expect_exit 0 "$PROGRAM" pick "$example" "$example/requests.csv" --on 2027-01-08
expect_text out '1,148.71'

mkfifo requests
timeout 60 cp "$example/requests.csv" requests &
expect_exit 0 "$PROGRAM" pick "$example" requests --on 2027-01-08
expect_text out '1,148.71'
wait

expect_exit 2 "$PROGRAM" statement missing
expect_text err 'no such file or folder'

# A broken link isn't taken for a missing record.
cp -R "$example" cellar
ln -s lost.csv cellar/releases.csv
expect_exit 2 "$PROGRAM" statement cellar
expect_text err 'releases.csv'
expect_exit 2 "$PROGRAM" release cellar cellar/requests.csv --ref D1 --on 2027-01-08
rm cellar/releases.csv

# The file of requests may be a link that leads out of the cellar.
ln -s "$(cd "$example" && pwd)/requests.csv" cellar/order.csv
expect_exit 0 "$PROGRAM" release cellar cellar/order.csv --ref D1 --on 2027-01-08
expect_text out 'Released 3 cases as D1.'
[ "$(ls -A cellar | wc -l)" -eq 6 ] || { echo "a stray file was left: $(ls -A cellar)"; exit 1; }

# Releases one of Ann's cases under a umask, and checks the record's mode afterwards.
expect_mode() {
  (umask "$1" && expect_exit 0 "$PROGRAM" release cellar one.csv --ref "$2" --on 2027-01-08)
  mode=$(ls -l cellar/releases.csv | cut -c 1-10)
  [ "$mode" = "$3" ] || { echo "under a umask of $1, expected $3, but got $mode"; exit 1; }
}

# A new record has the mode of any new file, and one that exists keeps its own.
printf 'owner,wine,vintage,bottles,cases,route\nAnn Tan,Château Latour,,,1,local\n' > one.csv
for pair in 022:-rw-r--r-- 002:-rw-rw-r-- 077:-rw-------; do
  rm cellar/releases.csv
  expect_mode "${pair%:*}" D1 "${pair#*:}"
  expect_mode 000 D2 "${pair#*:}"
  chmod 660 cellar/releases.csv
  expect_mode "${pair%:*}" D3 -rw-rw----
done

if [ -w /dev/full ]; then
  expect_exit 3 sh -c '"$PROGRAM" statement "$1" > /dev/full' sh "$example"
  expect_text err 'the output is incomplete'
fi

expect_exit 0 "$PROGRAM" --help
expect_text out usage
