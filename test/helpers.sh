# What the scripts in this folder share. It has no #! line, so it isn't run as a test.

# Runs a command, saves what it prints in the files out and err, and checks its exit code.
expect_exit() {
  expected_code=$1
  shift
  code=0
  "$@" > out 2> err || code=$?
  if [ "$code" != "$expected_code" ]; then
    echo "$*: expected exit code $expected_code, but got $code: $(cat err)"
    exit 1
  fi
}

# Checks that the file $1 has the text $2 in it.
expect_text() {
  grep -qF -- "$2" "$1" || { echo "expected '$2' in $1, but got: $(cat "$1")"; exit 1; }
}

# Checks that the file `plan` is refused with the message $1, and gets no report.
expect_refusal() {
  expect_exit 2 "$PROGRAM" plan
  cmp /dev/null out
  echo "rehearse: $1" | diff - err
}

# Checks that the file out is exactly what the awk program $1 prints. That program works out the
# right report for itself. It may call clock and span, which take seconds, up to a day of them.
expect_report() {
  awk '
    function clock(s) { return sprintf("%02d:%02d:%02d", s / 3600, s / 60 % 60, s % 60) }
    function part(count, unit) { return count ? " " count unit : "" }
    function span(s) {
      return substr(part(int(s / 3600), "h") part(int(s / 60) % 60, "min") part(s % 60, "s"), 2)
    }
  '"$1" | cmp - out
}
