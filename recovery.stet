// What the driver does when a sequence of commands goes wrong.
part of displaybridge

// How many times a call tries its work before it gives up.
pub type Attempts = Size where it >= 1

// Runs the work until it succeeds or the attempts run out. Every call that reaches the bridge goes
// through here, so that none can fail and leave a half-drawn picture showing.
fn with_recovery<R>(attempts: Attempts, work: fn() -> R fails Problem | PieceFailure) -> R
    fails Failure {
  // The work, and the shutdown after it fails, each get all of the attempts.
  claim every retry(allowed, _) failed _ { allowed == attempts }
  claim if fails { shut_down(attempts) called }

  retry(attempts, work) catch failure {
    problem = match failure {
      Problem(problem) => problem
      PieceFailure(piece) => piece.problem
    }

    fail Failure { problem, mode: as_cleanup(() => shut_down(attempts)) }
  }
}

// Tries to put the bridge to sleep, and returns the mode that it reports afterward, if it answers.
fn shut_down(attempts: Attempts) -> Mode? {
  claim before retry(allowed, _) { allowed == attempts }
  claim is_only_powering_down() and is_shut_down_to(result)
  claim power_down failed _ or fits_in_cleanup()

  retry(attempts, power_down) catch _ {
    status = retry(attempts, read_status) catch _ { return none }
    return status.mode
  }

  :asleep
}

// A `PieceFailure` passes straight through, since that piece has had its own attempts.
fn retry<R>(attempts: Attempts, work: fn() -> R fails Problem | PieceFailure) -> R
    fails Problem | PieceFailure {
  // The first attempt is outside the loop, so that a proof can tell it from the retries.
  var problem = { return work() } catch Problem(first) { first }
  for _ in 1..attempts {
    if problem is :canceled { break }
    return work() catch Problem(next) {
      problem = next
      continue
    }
  }

  fail problem
}
