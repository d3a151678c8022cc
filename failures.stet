// What can go wrong between the driver and the bridge.
part of displaybridge

pub type Problem =
  | no_answer              // The link is down, or a call timed out.
  | canceled               // The calling task was canceled.
  | rejected               // The bridge rejected a command.
  | unexpected_mode(Mode)  // The bridge reported a mode that the driver hadn't put it in.

Problem is Shown {
  fn text(self) -> Text {
    match self {
      :no_answer => "the bridge didn't answer"
      :canceled => "the call was canceled"
      :rejected => "the bridge rejected a command"
      :unexpected_mode(mode) => "the bridge was unexpectedly {mode.name}"
    }
  }
}
