# Helpers for the shell scripts here. It has no #! line, so it isn't run by itself.

# Writes its arguments as the lines of the file `routine`.
routine() { printf '%s\n' "$@" > routine; }

# Analyzes the file `routine` with any options in $3, and checks the exit code and a piece of the
# output.
expect() {
  code=0
  "$PROGRAM" routine ${3-} > out 2>&1 || code=$?
  if [ "$code" != "$1" ] || ! grep -qF -- "$2" out; then
    echo "expected exit code $1 and '$2', but got $code:"
    cat out
    exit 1
  fi
}
