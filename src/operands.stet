// A code or a unit on the command line. The runtime escapes some of an argument's bytes, and these
// undo that, so that a word stands for the same thing there as in a batch or a list.
import system
import ./records { Code, Unit }

pub data TypedCode { code: Code }

pub TypedCode is Shown {
  fn text(self) -> Text { system.decode_file_name(@code) }
}

pub TypedCode is FromText {
  misfit = "has to be 1 to 255 bytes of UTF-8, with no spaces or control characters"

  fn read(argument: Str) -> TypedCode? { TypedCode { code: try Code.of(try as_typed(argument)) } }
}

pub data TypedUnit { unit: Unit }

pub TypedUnit is Shown {
  fn text(self) -> Text { system.decode_file_name(@unit) }
}

pub TypedUnit is FromText {
  misfit =
    "has to be 1 to 255 bytes of UTF-8, with no control characters, and no space at either end"

  fn read(argument: Str) -> TypedUnit? { TypedUnit { unit: try Unit.of(try as_typed(argument)) } }
}

// Returns none if what was typed isn't UTF-8.
fn as_typed(argument: Str) -> Text? { system.raw_name_bytes(argument).into_text() }
