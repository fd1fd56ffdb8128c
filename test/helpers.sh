# The scripts here share these. They run the built program, $PROGRAM, in an empty folder.

risks='--supplier-risk 5% --buyer-risk 10%'

# Runs the program with the arguments after the first, which is the exit code to expect. What it
# prints goes to the file out. The slowest command takes about a second, so the time limit leaves
# room for a slow or busy machine.
run() {
  expected_code=$1
  shift
  command_line=$*
  code=0
  timeout 10 "$PROGRAM" "$@" > out 2> err < /dev/null || code=$?
  if [ "$code" != "$expected_code" ]; then
    fail "expected exit code $expected_code, but got $code (124 means that time ran out): $(cat err)"
  fi
}

# The last command printed this somewhere.
expect_text() {
  grep -qF -- "$1" out || fail "expected '$1', but got: $(cat out)"
}

# It recommended this plan.
expect_plan() {
  grep -qxF "Recommended: $1" out || fail "expected the plan $1, but got: $(cat out)"
}

# It printed just what's on the standard input.
expect_report() {
  diff - out || fail 'the report differs, as shown above'
}

fail() {
  echo "$command_line: $1"
  exit 1
}
