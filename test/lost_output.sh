#!/bin/sh
# Checks the exit code of the built program, $PROGRAM, when its output can't be written.
set -e

if [ ! -w /dev/full ]; then
  echo "there's no device that acts as a full disk" > "$SKIP_FILE"
  exit 0
fi

# Exit code 1 says that the closed days were printed, so it would be as wrong here as 0.
for last_line in '2027-01-02 shut A' '2027-01-02 shut X' 'nonsense'; do
  printf '2027-01-01 %s\n' 'meter M' 'well A M' 'total M 5' 'close' > in
  echo "$last_line" >> in

  code=0
  "$PROGRAM" in > /dev/full 2> err || code=$?
  if [ "$code" != 2 ] || [ "$(cat err)" != 'wellshare: "standard output": the disk is full' ]; then
    echo "after '$last_line', it exited with $code and said: $(cat err)"
    exit 1
  fi
done

for option in --help -h; do
  full=0 closed=0
  "$PROGRAM" $option > /dev/full 2> err || full=$?
  "$PROGRAM" $option >&- 2> /dev/null || closed=$?
  if [ "$full $closed" != '2 2' ] ||
    [ "$(cat err)" != 'wellshare: "standard output": the disk is full' ]; then
    echo "$option exited with $full when full and $closed when closed, and said: $(cat err)"
    exit 1
  fi
done
