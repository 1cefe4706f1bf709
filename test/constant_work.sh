#!/bin/sh
# Checks that a reading or a sample takes the same work however long its stream has run. It counts
# the built program's instructions, since a busy machine doesn't change those as it would a time.
set -eu

if ! command -v valgrind > /dev/null; then
  echo "valgrind is needed to count instructions" > "$SKIP_FILE"
  exit 0
fi

mkdir -p tmp
stet build bench/main.stet -o tmp/bench

# Prints how many instructions a run takes. Work that grows could otherwise go on for hours.
instructions() {
  timeout 60 valgrind --quiet --tool=callgrind --callgrind-out-file=tmp/bench.counts \
    tmp/bench "$kind" "$@" > /dev/null || { echo "$kind $* failed or took too long" >&2; exit 1; }
  sed -n 's/^totals: //p' tmp/bench.counts
}

# Takes SHAPE LENGTH INTERVAL STREAMS, and prints the average for a reading, without the setup.
per_reading() {
  setup=$(instructions "$1" 0 "$3" "$4") || exit 1
  total=$(instructions "$@") || exit 1
  echo $(((total - setup) / $2))
}

# Takes a limit, and then the same arguments.
at_most() {
  limit=$1
  shift
  found=$(per_reading "$@")
  echo "$kind $*: $found instructions each, and the limit is $limit"
  [ "$found" -gt 0 ] && [ "$found" -le "$limit" ]
}

# Takes `channels` or `tracks`, and the length of its longest run.
check() {
  kind=$1
  longest=$2

  for shape in steady sawtooth overdue; do
    short=$(per_reading $shape 1000 1 1)
    same=$((short + short / 20))

    # Neither the number of readings matters, nor the time that they cover.
    at_most $same $shape 30000 1 1
    at_most $same $shape "$longest" 1 1
    at_most $same $shape 1000 1000000000000 1

    # The hash map's seed varies from run to run, and so does the cost of a lookup. But a search
    # through this many names would cost far more than this.
    at_most $((short * 10)) $shape 100000 1 10000
  done
}

check channels 3000000
check tracks 200000
