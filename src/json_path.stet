// Says where in a JSON text an offset is. The paths in the library's errors won't do for a name
// that someone chose, since they keep its escapes and cut it short.
import json

// A member has no name until the offset is past the start of it.
pub type Step = item(Int) | member(Text?)

// Returns the steps from the top value to this offset. The text has to be valid JSON.
pub fn steps_to(source: [u8], offset: Size) -> List<Step> {
  var steps = List<Step>(), at = 0
  while at < offset {
    end = if source[at] == '"' { string_end(source, at) } else { at + 1 }
    match source[at] {
      '[' => steps.push(:item(0))
      '{' => steps.push(:member(none))
      ']' | '}' => _ = steps.pop()
      ',' => {
        previous = steps.pop()
        steps.push(if previous is some(:item(number)) { :item(number + 1) } else { :member(none) })
      }
      '"' => if steps.last() is some(:member(none)) {
        steps[steps.size - 1] = :member(json.unquote(source[at..end].utf8_lossy()))
      }
      else => {}
    }

    at = end
  }

  steps
}

// Returns the offset just after the string that starts here.
fn string_end(source: [u8], start: Int) -> Int {
  var at = start + 1
  while source[at] != '"' {
    at += if source[at] == '\\' { 2 } else { 1 }
  }

  at + 1
}
