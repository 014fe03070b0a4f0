import system

// Why a command can't be carried out, in words for the person who gave it.
pub data Refusal { message: Text }

Refusal is Shown {
  fn text(self) -> LogLine { "{system.unquoted_line(@message)}" }
}
