// Why a command stopped, and the code that it exits with.
import io

pub table Problem | exit_code: u8 {
  no_scale        | 1
  no_sky_fit      | 1
  bad_input       | 2
  output_lost     | 3
}

pub data Failure { problem: Problem, message: Text }

pub fn bad_input(name: Str, reason: Str) -> Failure {
  Failure { problem: :bad_input, message: "{name}: {reason}" }
}

pub fn unreadable(failure: io.Error) -> Failure {
  Failure { problem: :bad_input, message: "{failure.unquoted()}" }
}
