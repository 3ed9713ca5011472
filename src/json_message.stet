// Words a mistake in a table's JSON. The paths in the library's errors won't do for a name that
// someone chose, since they keep its escapes, cut it short or have a * in its place.
import json

// This is the library's message, except inside a `wording`, where it has the check's real name.
pub fn text(source: [u8], problem: json.Error) -> Text {
  if problem.cause is not :not_json
      and problem.offset is some(offset)
      and steps_to(source, offset) is [
        :member(some("models")),
        :item(number),
        :member(some("wording")),
        :member(some(check)),
        ..,
      ] {
    "\"models[{number}].wording.{check}\": {problem.reason}"
  } else {
    "{problem}"
  }
}

// A member has no name until the offset is past the start of it.
type Step = item(Int) | member(Text?)

// Returns the steps from the top value to this offset. The text has to be valid JSON.
fn steps_to(source: [u8], offset: Size) -> List<Step> {
  var steps = List<Step>(), at = 0
  while at < offset {
    end = if source[at] == '"' { string_end(source, at) } else { at + 1 }
    match source[at] {
      '[' => steps.push(:item(0))
      '{' => steps.push(:member(none))
      ']' | '}' => _ = steps.pop()
      ',' => {
        previous = steps.pop()
        steps.push(if previous is some(:item(number)) { :item(number + 1) } else { :member(none) })
      }
      '"' => if steps.last() is some(:member(none)) {
        steps[steps.size - 1] = :member(json.unquote(source[at..end].utf8_lossy()))
      }
      else => {}
    }

    at = end
  }

  steps
}

// Returns the offset just after the string that starts here.
fn string_end(source: [u8], start: Int) -> Int {
  var at = start + 1
  while source[at] != '"' {
    at += if source[at] == '\\' { 2 } else { 1 }
  }

  at + 1
}
