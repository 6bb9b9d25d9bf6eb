# Shared by the scripts that compare the times of two runs of the built program, $PROGRAM.

failures=0

# Runs the program with each of two sets of arguments. The second run has to give the same rows and
# adjustments, in at most three times the processor time, plus two seconds for noise.
compare() {
  ("$PROGRAM" $2 > out; times > spent)
  seconds=$(awk -F '[ms ]+' 'NR == 2 { print int(3 * ($1 * 60 + $2 + $3 * 60 + $4)) + 2 }' spent)
  expected=$(grep -v ' junction ' out | cksum)
  if ! (ulimit -t "$seconds"; "$PROGRAM" $3 > out); then
    echo "$1: '$3' failed, or took over $seconds s"
    failures=$((failures + 1))
  elif [ "$(grep -v ' junction ' out | cksum)" != "$expected" ] || ! grep -q ' adjust ' out; then
    echo "$1: '$3' gave other output than '$2', or neither adjusted anything"
    failures=$((failures + 1))
  fi
}
