# The checks that the scripts here share.

# Runs a command, saves what it prints in the files out and err, and checks its exit code.
expect_exit() {
  expected_code=$1
  shift
  code=0
  "$@" > out 2> err || code=$?
  if [ "$code" != "$expected_code" ]; then
    echo "$*: expected exit code $expected_code, but got $code: $(cat err)"
    exit 1
  fi
}

# Checks that the file $1 has the text $2.
expect_text() {
  grep -qF -- "$2" "$1" || { echo "expected '$2' in $1, but got: $(head -n 50 "$1")"; exit 1; }
}

# Checks that the file $1 has the text $2 on just $3 lines.
expect_count() {
  count=$(grep -cF -- "$2" "$1") || true
  [ "$count" = "$3" ] || { echo "expected '$2' on $3 lines of $1, but got $count"; exit 1; }
}
