#!/bin/sh
# Tests the output and exit codes of the built program, $PROGRAM. It runs in an empty folder.
set -eu

# Runs a command, saves what it prints in the files out and err, and checks its exit code.
expect_exit() {
  expected_code=$1
  shift
  code=0
  "$@" > out 2> err || code=$?
  if [ "$code" != "$expected_code" ]; then
    echo "$*: expected exit code $expected_code, but got $code: $(cat err)"
    exit 1
  fi
}

expect_text() {
  grep -qF -- "$2" "$1" || { echo "expected '$2' in $1, but got: $(cat "$1")"; exit 1; }
}

expect_no_warning() {
  if grep -q warning err; then echo "expected no warning, but got: $(cat err)"; exit 1; fi
}

# The mirror m has one loop, and a link `alias` that isn't on it.
make_looping_mirror() {
  mkdir -p m/a
  ln -s a m/alias
  ln -s .. m/a/up
}

# These counts match no link, which gets a warning unless the run ends with 2.
make_unmatched_counts() {
  echo '9000 /pub/alias/app.tar' > counts
}

# Two links at each of 13 levels give the last folder 16,383 addresses, which take 640 KiB of rules.
make_wide_mirror() {
  mkdir -p wide/0
  for level in $(seq 13); do
    mkdir "wide/$level"
    ln -s "../$level" "wide/$((level - 1))/l"
    ln -s "../$level" "wide/$((level - 1))/r"
  done
  ln -s . wide/13/s
}

# Runs a case in a new folder, so that it can't depend on what another has left behind.
run_case() {
  echo "$1"
  mkdir "$1"
  (cd "$1"; "$1")
}

forged=$(printf 'x\nThey make no loop.')

a_link_that_leads_out_is_named() {
  mkdir -p m/a other
  ln -s a m/alias
  ln -s ../other m/elsewhere
  expect_exit 3 "$PROGRAM" m
  expect_text out 'Surveyed 2 folders and 1 folder link.'
  expect_text out "/elsewhere/ -> $(pwd -P)/other"
  expect_text err 'not surveyed: /elsewhere/ leads out of the mirror'
  rm m/elsewhere
  expect_exit 0 "$PROGRAM" m
}
run_case a_link_that_leads_out_is_named

a_name_cannot_add_a_line_to_the_report() {
  mkdir -p m "$forged"
  ln -s "../$forged" m/out
  ln -s . m/self
  expect_exit 3 "$PROGRAM" m
  if grep -q '^They make no loop' out; then echo "a name forged a line"; exit 1; fi
}
run_case a_name_cannot_add_a_line_to_the_report

a_kept_address_is_read_byte_for_byte_and_adds_no_line() {
  mkdir m
  stray=$(printf '\377')
  ln -s . "m/$stray"
  expect_exit 2 "$PROGRAM" m --keep "/$stray/"
  expect_text err 'no choice would then end every loop'
  expect_exit 1 "$PROGRAM" m --keep "/$forged"
  [ "$(wc -l < err)" = 1 ] || { echo "an address forged a line"; exit 1; }
}
run_case a_kept_address_is_read_byte_for_byte_and_adds_no_line

a_missing_mirror_is_an_error() {
  expect_exit 2 "$PROGRAM" missing
  expect_text err 'no such file or folder'
}
run_case a_missing_mirror_is_an_error

# Nothing here leads to a folder, and the pipe mustn't be opened.
odd_links_are_ignored() {
  mkdir m
  mkfifo m/pipe
  ln -s pipe m/to-pipe
  ln -s itself m/itself
  ln -s "$(printf '%0300d' 0)" m/too-long
  expect_exit 0 "$PROGRAM" m
  expect_text out 'They make no loop.'
}
run_case odd_links_are_ignored

the_mirror_is_only_read() {
  make_looping_mirror
  ls -lRA --full-time m > before
  expect_exit 1 "$PROGRAM" m/
  ls -lRA --full-time m | diff before -
}
run_case the_mirror_is_only_read

lost_output_is_an_error_with_no_warning() {
  make_looping_mirror
  make_unmatched_counts
  expect_exit 1 "$PROGRAM" m --counts counts
  expect_text err 'check --base'

  code=0
  "$PROGRAM" m --counts counts > /dev/full 2> err || code=$?
  [ "$code" = 2 ] || { echo "lost output gave exit code $code"; exit 1; }
  expect_no_warning
}
run_case lost_output_is_an_error_with_no_warning

# There may be more files of counts than can be open at once, and pipes that are filled in turn.
counts_come_from_many_files_and_pipes() {
  make_looping_mirror
  mkdir days
  for day in $(seq 400); do printf '1 /alias/app.tar' > "days/$day"; done
  mkfifo early late
  timeout 60 sh -c 'yes 1 /alias/ | head -n 50000 > early; echo 7 /alias/ > late' &
  (
    ulimit -n 100
    expect_exit 1 timeout 60 "$PROGRAM" m --counts early --counts late $(seq -f '--counts=days/%g' 400)
  )
  wait
  expect_text out 'Requests affected: 0 of 50,407.'
}
run_case counts_come_from_many_files_and_pipes

rules_that_do_not_fit_are_not_printed() {
  make_wide_mirror
  make_unmatched_counts
  expect_exit 2 "$PROGRAM" wide --robots --counts counts
  expect_text err 'the rules would pass the 500 KiB'
  expect_no_warning
  [ ! -s out ] || { echo "some of the rules were printed"; exit 1; }
  expect_exit 1 "$PROGRAM" wide
}
run_case rules_that_do_not_fit_are_not_printed

# An error leaves no answer at all.
an_error_outranks_an_incomplete_survey() {
  make_wide_mirror
  mkdir other
  ln -s ../other wide/elsewhere
  expect_exit 2 "$PROGRAM" wide --robots
  expect_text err 'not surveyed: /elsewhere/ leads out of the mirror'
}
run_case an_error_outranks_an_incomplete_survey
