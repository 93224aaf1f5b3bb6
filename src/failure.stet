// Why a run stopped, and its exit code.
import io

pub data Failure { exit_code: u8, message: Text }

pub const input_refused: u8 = 1
pub const cannot_start: u8 = 2
pub const output_lost: u8 = 3

pub fn write_failure(consequence: Str, cause: io.Error) -> Failure {
  Failure { exit_code: output_lost, message: "{consequence}: {cause.unquoted()}" }
}
