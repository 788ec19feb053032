// Helpers for the tests of what's saved or sent.
import backtrack { Branch }
import bytes { Bytes }
import json { Json }

pub type Format = json | bytes

// Writes the value, and reads it back.
pub fn reread<T: Json + Bytes<bytes.Anywhere> + Owned>(value: T, format: Format) -> T {
  match format {
    :json => json.decode<T>(json.encode(value))
    :bytes => bytes.try_decode<T>(bytes.encode(value)) else panic("it wasn't read")
  }
}

// Has a job's saved form, and none of its rules.
pub data ForgedJob is Json, Bytes {
  is_start_due: Bool,
  path: List<Int>,
  untried: List<Branch<Int>>,
}
