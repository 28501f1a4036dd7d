// Why a command stopped, which decides its exit code. Each case holds the message for the user.
pub type Failure = bad_input(Text) | write_failed(Text)
