#!/bin/sh
# Tests the output and exit codes of the built program, $PROGRAM. It runs in an empty folder.
set -eu

# Runs a command, saves what it prints in the files out and err, and checks its exit code.
expect_exit() {
  expected_code=$1
  shift
  code=0
  "$@" > out 2> err || code=$?
  if [ "$code" != "$expected_code" ]; then
    echo "$*: expected exit code $expected_code, but got $code: $(cat err)"
    exit 1
  fi
}

expect_text() {
  grep -qF -- "$2" "$1" || { echo "expected '$2' in $1, but got: $(cat "$1")"; exit 1; }
}

printf 'low,high\n' > grid.csv
expect_exit 0 "$PROGRAM" grid.csv -o out.png --order low,high
expect_text out 'most alike neighbor'

expect_exit 0 "$PROGRAM" - -o out.png < grid.csv
expect_text out high

# However the grid is given, it's safe under any of its names, and a picture can still be saved to
# a new file, an empty one or an earlier picture.
printf 'low,high\nhigh,low\n' > original.csv
cp original.csv mine.csv
ln mine.csv hard.csv
ln -s mine.csv soft.csv
for way in \
  '"$PROGRAM" mine.csv -o $0' \
  '"$PROGRAM" grid.csv -o $0 --key series.csv --with mine.csv' \
  'cat mine.csv | "$PROGRAM" grid.csv -o $0 --key series.csv --with /dev/stdin' \
  '"$PROGRAM" - -o $0 < mine.csv' \
  '"$PROGRAM" /dev/stdin -o $0 < mine.csv' \
  '"$PROGRAM" - -o $0 <> mine.csv' \
  '{ read header; "$PROGRAM" - -o $0; } < mine.csv' \
  'tail -n +2 mine.csv | "$PROGRAM" - -o $0' \
  'cut -d, -f1 mine.csv | "$PROGRAM" /dev/stdin -o $0'
do
  for name in mine.csv hard.csv soft.csv; do
    expect_exit 2 sh -c "$way" $name
    expect_text err 'overwrite the grid'
    cmp mine.csv original.csv
  done

  rm -f new.png
  : > empty.png
  for name in new.png empty.png new.png /dev/null /dev/stdout; do
    expect_exit 0 sh -c "$way" $name
  done
  cmp new.png empty.png
done

# A named pipe that's both the grid and the picture is refused without waiting for a writer.
mkfifo pipe
expect_exit 2 timeout 60 "$PROGRAM" pipe -o pipe
expect_text err 'overwrite the grid'

# A large file is read in parts, whether it's named or redirected, and a pipe is read whole.
expect_same_each_way() {
  cat long.csv | expect_exit "$1" "$PROGRAM" - -o piped.png --cell 4
  cat out err > piped
  expect_exit "$1" "$PROGRAM" long.csv -o named.png --cell 4
  cat out err | cmp - piped
  expect_exit "$1" "$PROGRAM" - -o redirected.png --cell 4 < long.csv
  cat out err | cmp - piped
  cmp piped.png named.png
  cmp piped.png redirected.png
}

awk 'BEGIN { for (y = 0; y < 99000; y++) print "the first column,c" y % 7 ",d" int(y / 9000) }' \
  > long.csv
expect_same_each_way 0
printf 'a,"two\nlines",b\n' >> long.csv
expect_same_each_way 0
expect_text out 'two lines'
printf 'a,b\n' >> long.csv
expect_same_each_way 1
expect_text err 'line 99003 has 2 cells'

expect_exit 2 "$PROGRAM" missing -o out.png
expect_text err 'no such file or folder'

# The picture is saved whole even if the legend can't be printed.
if [ -w /dev/full ]; then
  expect_exit 2 sh -c '"$PROGRAM" grid.csv -o unprinted.png > /dev/full'
  cmp unprinted.png out.png
fi

expect_exit 0 "$PROGRAM" --help
expect_text out usage

# A picture this large is written as it's compressed, unless it goes to a pipe.
expect_exit 0 "$PROGRAM" grid.csv -o large.png --cell 8000
cat large.png out > expected
"$PROGRAM" grid.csv -o /dev/stdout --cell 8000 | cmp - expected
expect_exit 0 "$PROGRAM" grid.csv -o /dev/null --cell 8000
expect_exit 2 "$PROGRAM" grid.csv -o missing/large.png --cell 8000
expect_text err 'no such file or folder'

# Standard output is added to, so it may go to a file that isn't a PNG.
for name in /dev/stdout /dev/fd/1; do
  echo earlier > log
  "$PROGRAM" grid.csv -o $name --cell 8000 >> log
  echo earlier | cat - expected | cmp - log
done

# Another descriptor's file would be replaced.
cp log earlier.log
expect_exit 2 "$PROGRAM" grid.csv -o /dev/fd/3 3>> log
cmp log earlier.log

cp large.png earlier.png
for option in --zoom --cell; do
  expect_exit 2 "$PROGRAM" grid.csv -o large.png $option 1000000
  expect_text err 'lower --cell or --zoom'
  cmp large.png earlier.png
done

# This is 447,240 by 223,592 pixels, which is just within the limit.
expect_exit 0 "$PROGRAM" grid.csv -o /dev/null --cell 223560 --zoom 1
expect_exit 2 "$PROGRAM" grid.csv -o /dev/null --cell 223561 --zoom 1

# A key is never the picture, under any name, even before it has been saved.
ln -s key.csv key-link.csv
ln -s . here
expect_key_is_safe() {
  for key in key.csv key-link.csv; do
    for name in ./key.csv key-link.csv here/key.csv "$@"; do
      expect_exit 2 "$PROGRAM" mine.csv -o $name --key $key
      expect_text err 'overwrite the key'
    done
  done
}

expect_key_is_safe
test ! -e key.csv
expect_exit 0 "$PROGRAM" grid.csv -o out.png --key key-link.csv
cp key.csv original-key.csv
ln key.csv hard-key.csv
expect_key_is_safe hard-key.csv

# That's so even if it comes through a pipe, or the run doesn't read it.
for way in 'cat key.csv | "$PROGRAM" grid.csv -o $0 --key /dev/stdin' '"$PROGRAM" grid.csv -o $0'; do
  for name in key.csv key-link.csv hard-key.csv; do
    expect_exit 2 sh -c "$way" $name
    expect_text err "isn't a PNG"
    test ! -s out
    cmp $name original-key.csv
  done
done

# Nor is it a grid, although a key can be read as one.
for way in \
  '"$PROGRAM" key.csv -o out.png --key $0' \
  '"$PROGRAM" grid.csv -o out.png --key $0 --with mine.csv --with key.csv' \
  '"$PROGRAM" - -o out.png --key $0 < key.csv' \
  '"$PROGRAM" - -o out.png --key $0 <> key.csv' \
  'cat key.csv | "$PROGRAM" - -o out.png --key $0'
do
  for name in key.csv key-link.csv hard-key.csv; do
    expect_exit 2 sh -c "$way" $name
    expect_text err 'the key'
    cmp $name original-key.csv
  done
done

# A key that can't be read or saved leaves the picture alone, and one that's saved stays so.
cp out.png earlier.png
printf 'sea,low\n' > coast.csv
for key in here missing/key.csv /dev/null; do
  expect_exit 2 "$PROGRAM" coast.csv -o out.png --key $key
  cmp out.png earlier.png
done
expect_exit 2 "$PROGRAM" coast.csv -o missing/out.png --key key.csv
expect_text key.csv 'sea,0x'
