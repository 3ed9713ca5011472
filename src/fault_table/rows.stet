// A table as its JSON has it, before any name in it has been looked up.
part of fault_table

// A deck has one item on each line, and the old reader trims its lines.
type Line = Text where is_line(it), "must be one line of visible text, with no space at either end"

fn is_line(text: Str) -> Bool {
  for char in text.chars {
    if char is '\0'..='\x1f' | '\x7f'..='\u{9f}' | '\u{2028}' | '\u{2029}' { return false }
  }

  text.chars.any(char => not is_blank(char)) and unicode.trim(text) == text
}

data CheckRow { name: Line, question: Line, difficulty: Int }

// `wording` has the model's own question for any of its checks, by the check's name.
data ModelRow { name: Line, checks: List<Text>, wording: Map<Text, Line> = Map() }

// A fault that lists no `models` is one that every model can have.
data FaultRow {
  name: Line,
  signs: List<Text>,
  sometimes: List<Text> = [],
  remedy: Line,
  models: List<Text>?,
}

FaultRow is Json { null_is_none = false }

data Table { checks: List<CheckRow>, models: List<ModelRow>, faults: List<FaultRow> }
Table is Json
