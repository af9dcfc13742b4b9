# What the scripts share. It has no #! line, so it isn't run as a test.

# Usage: expect_refusal SECONDS OPTIONS TEXT...
# Reads a scene, and expects the built program, $PROGRAM, to exit with 1 in that time, with each
# text in what it says.
expect_refusal() {
  seconds=$1
  options=$2
  shift 2
  cat > scene
  code=0
  timeout "$seconds" "$PROGRAM" - $options < scene 2> err || code=$?
  for text in "$@"; do
    if [ "$code" != 1 ] || ! grep -qF -- "$text" err; then
      echo "expected '$text' within $seconds s, but got exit code $code: $(cat err scene)"
      exit 1
    fi
  done
}
