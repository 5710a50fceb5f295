# The checks that the scripts share. This has no #! line, so that it isn't run as a test itself.

fail() {
  echo "$1"
  exit 1
}

# Runs a command, saves what it prints in the files out and err, and checks its exit code against a
# pattern, such as 2 or [01]. Under `timeout`, 124 means that it took too long.
expect_exit() {
  expected_code=$1
  shift
  code=0
  "$@" > out 2> err || code=$?
  case $code in
    $expected_code) ;;
    *) fail "$*: expected exit code $expected_code, but got $code: $(tail -n 5 out err)" ;;
  esac
}

# Fails unless the file has this text.
expect_text() {
  grep -qF -- "$2" "$1" || fail "expected '$2' in $1, which ends: $(tail -n 5 "$1")"
}

# Fails unless the file has this whole line.
expect_line() {
  grep -qxF -- "$2" "$1" || fail "expected the line '$2' in $1, which ends: $(tail -n 5 "$1")"
}

# Runs the plan on standard input, and fails unless it reports in time. The argument describes it.
# The limit is on CPU time, since the scripts run side by side and others use every core. Going past
# it gives exit code 137. The timeout is for a run that hangs.
expect_quick() {
  (ulimit -t 30 && expect_exit '[01]' timeout 120 "$PROGRAM" --quick --no-advice -) ||
    fail "the plan was: $1"
}
