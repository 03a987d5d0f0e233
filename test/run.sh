#!/bin/sh
# Tests the output and exit codes of the built program, $PROGRAM. It runs in an empty folder.
set -e

# Runs a command, saves what it prints in the files out and err, and checks its exit code.
expect_exit() {
  expected_code=$1
  shift
  code=0
  "$@" > out 2> err || code=$?
  if [ "$code" != "$expected_code" ]; then
    echo "$*: expected exit code $expected_code, but got $code: $(cat err)"
    exit 1
  fi
}

expect_text() {
  grep -qF -- "$2" "$1" || { echo "expected '$2' in $1, but got: $(cat "$1")"; exit 1; }
}

printf 'name,x,y,value\nA,0,0,10\nB,20,0,30\nC,0,20,20\n' > samples.csv
settings='--shape spherical --sill 6 --nugget 6 --range 50 --cell 10 --target 25'

expect_exit 0 "$PROGRAM" samples.csv $settings --out plan.csv
expect_text plan.csv '10,10,estimated,20,8,5'
expect_text plan.csv '20,20,unsupported:outside_sampled_area,,,'

ln -s samples.csv link.csv
expect_exit 2 "$PROGRAM" samples.csv $settings --out link.csv
expect_text err 'would overwrite the samples'

# Whichever way the samples come in, and whatever name --out has for them, they're kept.
by_name() { "$PROGRAM" samples.csv "$@"; }
by_redirect() { "$PROGRAM" /dev/stdin "$@" < samples.csv; }
by_copy() { "$PROGRAM" copy.csv "$@"; }
by_pipe() { cat samples.csv | "$PROGRAM" /dev/stdin "$@"; }
by_filter() { tr ABC DEF < samples.csv | "$PROGRAM" /dev/stdin "$@"; }
by_edited_copy() { "$PROGRAM" edited.csv "$@"; }

tr ABC DEF < samples.csv > edited.csv
cp samples.csv copy.csv
ln samples.csv hard.csv
for run in by_name by_redirect by_copy by_pipe by_filter by_edited_copy; do
  for name in samples.csv link.csv hard.csv; do
    expect_exit 2 $run $settings --out $name
    expect_text err 'would overwrite the samples'
    cmp $name copy.csv
  done

  # A file with other headings is still replaced, even one of the same size.
  tr xy uv < samples.csv > other.csv
  expect_exit 0 $run $settings --out other.csv
  cmp other.csv plan.csv
  expect_exit 0 $run $settings --out /dev/stdout
  cmp out plan.csv
done

# The blocks are kept in the same ways.
blocks_by_name() { "$PROGRAM" samples.csv --blocks blocks.csv "$@"; }
blocks_by_pipe() { cat blocks.csv | "$PROGRAM" samples.csv --blocks /dev/stdin "$@"; }
blocks_by_filter() { tr A B < blocks.csv | "$PROGRAM" samples.csv --blocks /dev/stdin "$@"; }

printf 'name,x,y\nA,0,0\nA,20,0\nA,0,20\n' | tee blocks.csv > blocks-copy.csv
ln -s blocks.csv blocks-link.csv
for run in blocks_by_name blocks_by_pipe blocks_by_filter; do
  for name in blocks.csv blocks-link.csv; do
    expect_exit 2 $run $settings --out $name
    expect_text err 'would overwrite'
    cmp $name blocks-copy.csv
  done

  expect_exit 0 $run $settings --out plan.csv
  expect_text plan.csv '10,10,outside_blocks,,,,'
done

echo 'D,0,0,11' >> samples.csv
expect_exit 1 "$PROGRAM" samples.csv $settings
expect_text err 'A (line 2) reads 10, D (line 5) reads 11'

expect_exit 0 "$PROGRAM" --help
expect_text out usage
