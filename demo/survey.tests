// These numbers may only change with the course or the physics. test/demo.sh has the same check of
// the optimized build.
test "the same putts follow the same paths as they always have" {
  survey = of(Ball.on_tee(), spacing: 9)
  expect survey.putts == 480 and survey.steps == 202_170
  expect survey.fingerprint == 0x1a9e194ff9d27320
}
