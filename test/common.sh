# What the scripts that run large nights share. Each script starts in an empty folder, with the
# built program in $PROGRAM. They run side by side, so every limit is on CPU time.
set -eu

fail() {
  echo "$night: $*"
  exit 1
}

# Writes night.json. The arguments are a night in nights.py, and any arguments that it takes.
write_night() {
  night=$*
  python3 "$(dirname "$0")/nights.py" "$@" > night.json
}

# Runs the night into the file out. The arguments are the seconds that it may take, and any options.
run_within() {
  limit=$1
  shift
  (ulimit -t "$limit"; "$PROGRAM" night.json "$@" > out) ||
    fail "it failed, or took over $limit s of CPU"
}

# Runs the night into the file baseline, with these options. Prints the seconds that it took,
# rounded up.
time_baseline() {
  python3 - "$PROGRAM" night.json "$@" <<'END'
import math, os, subprocess, sys
subprocess.run(sys.argv[1:], stdout=open("baseline", "w"), check=True)
print(math.ceil(os.times().children_user))
END
}

# The arguments are the number that's expected, the number that was found, and what they count.
expect_count() {
  [ "$2" -eq "$1" ] || fail "expected $1 $3, but got $2"
}
