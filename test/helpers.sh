# The other scripts load this file. It has no #! line, so it isn't run as a test.

# Runs the command that follows the exit code. It has to exit with that code, and to say why on
# standard error, which is left in the file err.
exits_with() {
  expected=$1
  shift
  code=0
  "$@" 2> err || code=$?
  test "$code" = "$expected"
  test -s err
}
