// What can go wrong between the driver and the bridge.
part of displaybridge

// A call gave up, and then tried to put the bridge to sleep.
pub data Failure {
  problem: Problem,  // What stopped its last attempt.

  // The mode that the bridge reported after its last command. That's `:asleep`, unless it wouldn't
  // go to sleep. It's none if the bridge no longer answers.
  mode: Mode?,
}

pub type Problem =
  | no_answer                 // The link is down, or a call timed out.
  | canceled                  // The calling task was canceled.
  | rejected                  // The bridge rejected a command, or didn't take a write.
  | unexpected_mode(Mode)     // The bridge reported a mode that the driver hadn't put it in.
  | wrong_address             // The bridge wasn't holding the address that it had been sent.
  | wrong_checksum(Mismatch)  // Pixels were damaged on their way.

pub data Mismatch { expected: u32, reported: u32 }

// A frame or an update was refused, with nothing sent, because it's for a panel of another size.
pub data WrongResolution { expected: Resolution, given: Resolution }

Failure is Shown {
  fn text(self) -> Text {
    mode = @mode else return "{@problem}, and the panel's mode is unknown"
    "{@problem}, and the panel is now {mode.name}"
  }
}

Problem is Shown {
  fn text(self) -> Text {
    match self {
      :no_answer => "the bridge didn't answer"
      :canceled => "the call was canceled"
      :rejected => "the bridge rejected a command"
      :unexpected_mode(mode) => "the bridge was unexpectedly {mode.name}"
      :wrong_address => "the bridge lost or changed the page address"
      :wrong_checksum(sums) => "the checksum was {sums.reported.hex(8)}, not {sums.expected.hex(8)}"
    }
  }
}

WrongResolution is Shown {
  fn text(self) -> Text { "the picture is {@given}, but the panel is {@expected}" }
}
