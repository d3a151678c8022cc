// How failures and refusals are worded.
import displaybridge { Failure, Mismatch, Problem, Resolution, WrongResolution }
import ./helpers/pictures { meter }

test "a failure says what happened and where the panel was left" {
  expect "{Failure { problem: :unexpected_mode(:awake), mode: :asleep }}"
    == "the bridge was unexpectedly awake, and the panel is now asleep"
  expect "{Failure { problem: :no_answer, mode: none }}"
    == "the bridge didn't answer, and the panel's mode is unknown"
}

test "a wrong checksum is shown beside the right one" {
  expect "{Problem.wrong_checksum(Mismatch { expected: 0xcbf4_3926, reported: 0x1f })}"
    == "the checksum was 0000001f, not cbf43926"
}

test "a refusal names both sizes" {
  refusal = WrongResolution { expected: meter, given: Resolution { width: 8, height: 32 } }
  expect "{refusal}" == "the picture is 8x32, but the panel is 6x20"
}
