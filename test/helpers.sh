# Helpers that the scripts share.

# Runs the program, which has to exit with 1, print nothing, and have this text in its message.
expect_refusal() {
  message=$1
  shift
  code=0
  "$PROGRAM" "$@" > output 2> errors || code=$?
  [ "$code" = 1 ]
  [ ! -s output ]
  grep -qF -- "$message" errors
}
