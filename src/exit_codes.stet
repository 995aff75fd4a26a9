// What the command exits with.
import ./yard { Reply }

pub const exit_ok: u8 = 0
pub const exit_refused: u8 = 1
pub const exit_usage: u8 = 2
pub const exit_failed: u8 = 3

pub fn exit_code_for(reply: Reply) -> u8 {
  claim result
    == if reply is :admitted(_) | :changed(_, _) | :replaced(_) | :changed_unit(_, _) {
      0
    } else {
      1
    }

  match reply {
    :admitted(_) | :changed(_, _) | :replaced(_) | :changed_unit(_, _) => exit_ok
    :denied(_) | :refused(_) => exit_refused
  }
}
