# Helpers for the scripts that compare the built program's speed on two studies.

# Plays one month of study.json with these options, and prints the processor's milliseconds. Unlike
# the time on the clock, those don't depend much on what else the machine is doing.
cost() {
  ("$PROGRAM" study.json --months 1 --runs 1 "$@" > out && times > spent) || exit 1
  awk -F '[ms ]' 'NR == 2 { printf "%d\n", 1000 * (60 * $1 + $2) }' spent
}

# Takes what to call the case, the cost of an ordinary study, and this one's options.
expect_about_as_quick() {
  name=$1 ordinary=$2
  shift 2
  spent=$(cost "$@")
  if [ "$spent" -gt $((5 * ordinary)) ]; then
    echo "$name: $spent ms, against $ordinary ms"
    exit 1
  fi
}
