#!/bin/sh
# Tests the output and exit codes of the built program, $PROGRAM. It runs in an empty folder.
set -eu

# Runs a command, saves what it prints in the files out and err, and checks its exit code.
expect_exit() {
  expected_code=$1
  shift
  code=0
  "$@" > out 2> err || code=$?
  if [ "$code" != "$expected_code" ]; then
    echo "$*: expected exit code $expected_code, but got $code: $(cat err)"
    exit 1
  fi
}

expect_text() {
  grep -qF -- "$2" "$1" || { echo "expected '$2' in $1, but got: $(cat "$1")"; exit 1; }
}

printf '2026-04-01 Bo\n2026-04-02 Bo back soon\n2026-04-13 Ann\n' > log
expect_exit 0 "$PROGRAM" log -o window.svg
expect_text window.svg 'The elephant looks at Bo.'

# A pipe and a redirected file are read in different ways.
cat log | "$PROGRAM" | cmp - window.svg
"$PROGRAM" < log | cmp - window.svg

cp log before
expect_exit 2 "$PROGRAM" -o log < log
expect_text err 'is the log itself'
cmp log before

# A link is the log too, on either side.
ln -s log symbolic
ln log hard
for arguments in 'log -o symbolic' 'symbolic -o log' 'log -o hard'; do
  expect_exit 2 "$PROGRAM" $arguments
  expect_text err 'is the log itself'
  cmp log before
done

expect_exit 2 "$PROGRAM" missing
expect_text err 'no such file or folder'

expect_exit 0 "$PROGRAM" --help
expect_text out usage

# However the log gets here, and whatever --out calls it, it's refused and the log is as it was.
printf '\n' | cat - before > spaced
gzip -c before > zipped
for original in before spaced zipped; do
  for out in log ./log symbolic hard; do
    for command in \
      'gzip -cdf log | "$PROGRAM"' \
      'gzip -cdf log | grep Bo | "$PROGRAM" -' \
      'gzip -cdf log | "$PROGRAM" /dev/stdin' \
      'exec <> log; "$PROGRAM"' \
      'exec < log; read -r first; "$PROGRAM"'
    do
      cat "$original" > log
      expect_exit 2 sh -c "$command -o $out"
      cmp log "$original"
    done
  done
done

# A piped log can still be drawn into a new file, an empty one, an earlier window or a pipe.
: > empty.svg
echo '2026-04-01 Cat' | "$PROGRAM" -o earlier.svg
for out in new.svg empty.svg earlier.svg; do
  cat before | "$PROGRAM" -o "$out"
  cmp "$out" window.svg
done
cat before | "$PROGRAM" -o /dev/stdout | cmp - window.svg

# The roster is spared too, whatever either option calls it, and even if it comes through a pipe.
echo 'same Khun-Bo Bo' > roster
cp roster kept
ln -s roster roster-symbolic
ln roster roster-hard
for out in roster ./roster roster-symbolic roster-hard; do
  for command in \
    '"$PROGRAM" before --roster roster' \
    '"$PROGRAM" before --roster roster-symbolic' \
    '"$PROGRAM" before --roster /dev/stdin < roster' \
    'cat roster | "$PROGRAM" before --roster /dev/stdin'
  do
    expect_exit 2 sh -c "$command -o $out"
    expect_text err 'the roster'
    cmp roster kept
  done
done

cat roster | "$PROGRAM" before --roster /dev/stdin -o earlier.svg
expect_text earlier.svg 'The elephant looks at Khun-Bo.'

echo 'not a window' > other
"$PROGRAM" before --roster /dev/null -o other
cmp other window.svg

mkdir folder
expect_exit 2 "$PROGRAM" before --roster folder -o unwritten.svg
test ! -e unwritten.svg

# The list spares the log and the roster too, however they get here and whatever it calls them.
cat before > log
for list in log symbolic hard; do
  for command in \
    '"$PROGRAM" log' \
    '"$PROGRAM" < log' \
    'cat log | "$PROGRAM"' \
    'cat log | "$PROGRAM" /dev/stdin' \
    'exec < log; read -r first; "$PROGRAM"'
  do
    expect_exit 2 sh -c "$command --overdue $list"
    expect_text err 'the log'
    cmp log before
  done
done

for list in roster roster-symbolic roster-hard; do
  for command in '"$PROGRAM" log --roster roster' 'cat roster | "$PROGRAM" log --roster /dev/stdin'; do
    expect_exit 2 sh -c "$command --overdue $list"
    expect_text err 'the roster'
    cmp roster kept
  done
done

# It spares the window, even one that isn't there yet.
ln -s . here
for list in here/unwritten.svg folder/../unwritten.svg; do
  expect_exit 2 "$PROGRAM" log -o unwritten.svg --overdue "$list"
  expect_exit 2 "$PROGRAM" log -o "$list" --overdue unwritten.svg
  test ! -e unwritten.svg
done

# A dangling link is only seen to be the window once that's saved.
ln -s new.svg dangling
for arguments in '-o new.svg --overdue dangling' '-o dangling --overdue new.svg'; do
  rm new.svg
  expect_exit 2 "$PROGRAM" log $arguments
  cmp new.svg window.svg
done

# Whatever keeps the list from being written, it's named and the window is saved.
ln -s loop loop
for list in folder nowhere/late.txt log/late.txt loop /dev/full; do
  rm -f new.svg
  expect_exit 3 "$PROGRAM" log -o new.svg --overdue "$list"
  expect_text err "$list"
  cmp new.svg window.svg
done

echo 'Bo · quiet for 11 days, usually back within 24 hours' > expected.txt
"$PROGRAM" log -o /dev/null --overdue - | cmp - expected.txt

# Last night's list is replaced, even if the log or the roster is piped in.
for command in 'cat log | "$PROGRAM"' 'echo "same Ann Anna" | "$PROGRAM" log --roster /dev/stdin'; do
  "$PROGRAM" log -o new.svg --overdue late.txt --now 2027-01-01
  expect_exit 0 sh -c "$command -o new.svg --overdue late.txt"
  cmp late.txt expected.txt
done

# But a roster that only quotes a list isn't taken for one.
sed 's/^/# /' expected.txt | tee quoting > kept
expect_exit 2 sh -c 'cat quoting | "$PROGRAM" log --roster /dev/stdin --overdue quoting'
cmp quoting kept

# A live log isn't refused, though its last event comes after the run began.
{ echo "$(date +%s) db-1 up"; sleep 2; echo "$(date +%s) db-1 up"; } |
  "$PROGRAM" --now now -o new.svg --overdue late.txt
expect_text new.svg '2 events from 1 name.'

expect_exit 0 "$PROGRAM" --help
expect_text out '--overdue FILE'
