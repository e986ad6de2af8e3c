#!/bin/sh
# Tests the output and exit codes of the built program, $PROGRAM. It runs in an empty folder.
set -eu

# Runs a command, saves what it prints in the files out and err, and checks its exit code.
expect_exit() {
  expected_code=$1
  shift
  code=0
  "$@" > out 2> err || code=$?
  if [ "$code" != "$expected_code" ]; then
    echo "$*: expected exit code $expected_code, but got $code: $(cat err)"
    exit 1
  fi
}

expect_text() {
  grep -qF -- "$2" "$1" || { echo "expected '$2' in $1, but got: $(cat "$1")"; exit 1; }
}

cat > history <<'END'
{"years": [{"year": 2020, "brackets": [{"over": 0, "rate": 0.1}], "filed": {"income": 500, "tax": 50}}]}
END
echo '{"year": 2020, "income": 800}' | expect_exit 0 "$PROGRAM" history -
expect_text out 'Net balance: 30.00 due'

echo '{"year": 2019}' | expect_exit 1 "$PROGRAM" history -
expect_text err 'no return for 2019'

expect_exit 2 "$PROGRAM" history missing
expect_text err 'no such file or folder'

expect_exit 0 "$PROGRAM" --help
expect_text out usage

expect_exit 2 "$PROGRAM" history
expect_text err AMENDMENT

# A saved history can be amended in its turn, and nothing that has its name is ever replaced.
echo '{"year": 2020, "income": 800}' > amendment
expect_exit 0 "$PROGRAM" --save-history next history amendment
expect_exit 0 "$PROGRAM" next amendment
expect_text out 'No year needs amendment.'

mkdir folder
ln -s nowhere broken_link
for taken in next folder broken_link /dev/null; do
  expect_exit 2 "$PROGRAM" --save-history "$taken" history amendment
  expect_text err "\"$taken\": it already exists"
  [ ! -s out ]
done
[ ! -e nowhere ]

expect_exit 3 "$PROGRAM" --save-history missing/next history amendment
[ ! -s out ]

# A report that couldn't be written mustn't look like a success.
if [ -w /dev/full ]; then
  echo '{"year": 2020}' | expect_exit 3 sh -c '"$PROGRAM" history - > /dev/full'
  expect_text err 'the output is incomplete'

  # The history was saved by then, and stays.
  expect_exit 3 sh -c '"$PROGRAM" --save-history kept history amendment > /dev/full'
  cmp kept next
fi
