const start = Moment.epoch()

// Runs an attempt for each letter, where F is a failure and s is a success.
fn run(edit circuit: Circuit, outcomes: Str, now: Moment = start) {
  for letter in outcomes.bytes {
    permit = circuit.begin_attempt("a", now)
    circuit.end_attempt(permit, letter == 'F', now)
  }
}

fn is_paused_by(outcomes: Str) -> Bool {
  var circuit = Circuit {}
  run(edit circuit, outcomes)
  circuit.mode is :paused(_)
}

test "it takes ten attempts to pause a kind" {
  expect not is_paused_by("FFFFFFFFF") and is_paused_by("FFFFFFFFFF")
}

test "a kind isn't paused if just half of its attempts fail" {
  expect not is_paused_by("sssssFFFFF") and is_paused_by("ssssFFFFFF")
}

test "a success never starts a pause" { expect not is_paused_by("FFFFFFFFFs") }

test "only the last twenty attempts are recent" {
  expect not is_paused_by("s".repeat(100) + "F".repeat(10))
  expect is_paused_by("s".repeat(100) + "F".repeat(11))
  expect is_paused_by("s".repeat(100) + "F" + "s".repeat(9) + "F".repeat(10))
  expect not is_paused_by("s".repeat(100) + "F" + "s".repeat(10) + "F".repeat(10))
}

test "an attempt is recent for an hour" {
  age = each(1h - 1ms, 1h)
  var circuit = Circuit {}
  run(edit circuit, "FFFFFFFFF")
  run(edit circuit, "F", start + age)
  expect (circuit.mode is :paused(_)) == (age < 1h)
}

test "trials go out one at a time, 30 seconds apart, until one succeeds" {
  var circuit = Circuit {}
  run(edit circuit, "FFFFFFFFFF")
  expect circuit.permit(start + 30s - 1ms) is none
  expect circuit.begin_attempt("a", start + 30s) == :trial
  expect circuit.permit(start + 24h) is none

  circuit.end_attempt(:trial, true, start + 40s)
  expect circuit.permit(start + 70s - 1ms) is none
  run(edit circuit, "s", start + 70s)
  expect circuit == Circuit { mode: :active([]), pauses: 1, trials: 2 }
}

test "every trial takes a number, and each pause starts them over" {
  var circuit = Circuit {}
  for _ in 0..2 {
    run(edit circuit, "FFFFFFFFFF")
    expect circuit.trials == 0
    for at, outcome in ["F", "F", "s"] {
      run(edit circuit, outcome, start + 30s * (at + 1))
      expect circuit.trials == at + 1
    }
  }
}

test "an attempt from before a pause is ignored, both during the pause and after it" {
  var circuit = Circuit {}
  early = circuit.begin_attempt("a", start)
  expect not circuit.was_paused_during(early)
  run(edit circuit, "FFFFFFFFFF")
  run(edit circuit, each("", "s"), start + 30s)

  before = copy circuit
  circuit.end_attempt(early, each(false, true), start + 30s)
  expect circuit.was_paused_during(early) and circuit == before
}
