# What the scripts here share. Each runs in an empty folder, with the built program in $PROGRAM.
set -eEu
last_command=
trap 'echo "line $LINENO failed, after: $last_command"; if [ -e err ]; then cat err; fi' ERR

interleave() { "$PROGRAM" "$@"; }

# Runs a line of shell, saves what it prints in the files out and err, and checks its exit code.
expect_exit() {
  last_command=$2
  local code=0
  (eval "$last_command") > out 2> err || code=$?
  test $code = "$1" || { echo "expected exit code $1, but got $code"; false; }
}

expect_text() {
  grep -qF -- "$2" "$1" || { echo "expected '$2' in $1, but got: $(cat "$1")"; false; }
}

expect_size() { test "$(wc -c < "$1")" -eq "$2"; }

# Prints 260 bytes, which have every value, and end with those that end a chain and pad a sector.
every_byte() {
  for value in $(seq 0 255) 255 255 0 0; do printf "\\$(printf %03o "$value")"; done
}
