// Writes a deck in the form that legacy/cards.py reads.
import ./deck { Card, Deck, Jump, jump_forward, lands_below, paths_from }
import ./models { Check, Ending, referral }
import ./rules { words_of }
import ./tree { Tree }

// A deck as the support line sees it, with numbers for jumps. The first entry is number 1.
data Sheet { starts: List<Start>, entries: List<Entry> }
data Start { model: Text, number: Int }
type Entry = card(question: Text, yes: Int, no: Int) | end(Ending)

// The text is this deck, numbered and laid out for the old reader, and nothing else.
pub spec fn prints(text: [u8], cards: Deck) -> Bool {
  any sheet: Sheet {
    text == sheet.layout()
      and sheet.has_paths_of(cards)
      and sheet.is_tidy()
      and sheet.endings_differ()
  }
}

// The form that's shown at the top of legacy/cards.py.
spec fn Sheet.layout(self) -> [u8] {
  "HEARING AID HELP CARDS\n\n".bytes
    + @starts.flat_map(start => "Start at {start.number} for {start.model}\n".bytes)
    + range_list(0, @entries.size).flat_map(at => @entries[at].layout(at + 1))
}

spec fn Entry.layout(self, number: Int) -> [u8] {
  match self {
    :card(question, yes, no) =>
      "\nCard {number}: {question}\n  Yes: go to {yes}\n  No: go to {no}\n".bytes
    :end(ending) => match ending {
      :remedy(_) => "\nRemedy {number}: {words_of(ending)}\n".bytes
      :specialist => "\nSpecialist {number}: {words_of(ending)}\n".bytes
    }
  }
}

spec fn Sheet.has_paths_of(self, cards: Deck) -> Bool {
  @starts.size == cards.starts.size and every at, start in cards.starts {
    @starts[at].model == start.model and every checks: List<Check> {
      leads_along(@entries, @starts[at].number, paths_from(cards.cards, start.first, checks))
    }
  }
}

// Following the numbers from this one gives just these paths.
spec fn leads_along(entries: [Entry], number: Int, paths: Tree) -> Bool {
  1 <= number <= entries.size and match paths {
    :end(ending) => entries[number - 1] == :end(ending)
    :ask(check, if_yes, if_no) => entries[number - 1] is :card(asked, yes, no)
      and asked == check.question
      and leads_along(entries, yes, if_yes)
      and leads_along(entries, no, if_no)
  }
}

// Every jump goes forward, which is rule 5, and no card or ending is there twice.
spec fn Sheet.is_tidy(self) -> Bool {
  @entries.all_distinct(entry => entry) and every at, entry in @entries {
    if entry is :card(_, yes, no) {
      at + 1 < yes <= @entries.size and at + 1 < no <= @entries.size
    }
  }
}

// No two endings have the same words, so no question just chooses between two copies of one.
spec fn Sheet.endings_differ(self) -> Bool {
  every at, entry in @entries {
    every earlier in @entries[..at] {
      if entry is :end(ending) and earlier is :end(other) { words_of(ending) != words_of(other) }
    }
  }
}

pub fn deck_text(cards: Deck) -> Text {
  claim prints(result.bytes, cards)

  Sheet.new(cards).text()
}

fn Sheet.text(self) -> Text {
  claim result.bytes == @layout()

  var text = "HEARING AID HELP CARDS\n\n"
  for at, start in @starts {
    invariant text.bytes
      == "HEARING AID HELP CARDS\n\n".bytes
        + @starts[..at].flat_map(start => "Start at {start.number} for {start.model}\n".bytes)

    text.add("Start at {start.number} for {start.model}\n")
  }

  spec heading = text
  for at, entry in @entries {
    invariant text.bytes
      == heading.bytes + range_list(0, at).flat_map(done => @entries[done].layout(done + 1))

    text.add(entry.text(at + 1))
  }

  text
}

fn Entry.text(self, number: Int) -> Text {
  claim result.bytes == @layout(number)

  match self {
    :card(question, yes, no) =>
      "\nCard {number}: {question}\n" + "  Yes: go to {yes}\n" + "  No: go to {no}\n"
    :end(:remedy(remedy)) => "\nRemedy {number}: {remedy}\n"
    :end(:specialist) => "\nSpecialist {number}: {referral}\n"
  }
}

fn Sheet.new(cards: Deck) -> Sheet {
  claim result.has_paths_of(cards)
  claim result.is_tidy()
  claim result.endings_differ()

  numbers = Numbers.new(cards)
  count = cards.cards.size
  starts = cards.starts.map(start => Start { model: start.model, number: numbers.of(start.first) })
  questions: List<Entry> = List.filled_by(count, at => {
    card = cards.cards[count - 1 - at]
    :card(card.question, numbers.of(card.yes), numbers.of(card.no))
  })

  entries = questions + numbers.endings.map((ending, _) => Entry.end(ending))

  prove every start in cards.starts {
    points_to(entries, count, start.first, numbers.of(start.first))
  }

  prove every at, start in cards.starts {
    every checks: List<Check> {
      leads_along(entries, starts[at].number, paths_from(cards.cards, start.first, checks))
    }
  } by {
    numbers_keep_paths(entries, cards.cards, count, start.first, starts[at].number)
  }

  Sheet { starts, entries }
}

// The cards are numbered from 1, and the endings follow in the order that they're first mentioned.
type Numbers { card_count: Size, endings: Map<Ending, Int> = Map() }
  claim every at, entry in @endings.entry_list() { entry.value == @card_count + at + 1 }

fn Numbers.new(cards: Deck) -> Numbers {
  claim result.card_count == cards.cards.size

  var numbers = Numbers { card_count: cards.cards.size }
  for start in cards.starts { numbers.mention(start.first) }
  for card in reverse cards.cards {
    numbers.mention(card.yes)
    numbers.mention(card.no)
  }

  numbers
}

fn Numbers.mention(edit self, jump: Jump) {
  if jump is :end(ending) and not @endings.has(ending) {
    @endings[ending] = @card_count + @endings.size + 1
  }
}

fn Numbers.of(self, jump: Jump) -> Int {
  match jump {
    :card(at) => @card_count - at
    :end(ending) => @endings.get(ending) else panic("every ending was given a number")
  }
}

spec fn points_to(entries: [Entry], card_count: Int, jump: Jump, number: Int) -> Bool {
  match jump {
    :card(at) => number == card_count - at
    :end(ending) => card_count < number <= entries.size and entries[number - 1] == :end(ending)
  }
}

spec fn are_numbered(entries: [Entry], cards: [Card]) -> Bool {
  cards.size <= entries.size and every at, card in cards {
    entries[cards.size - 1 - at] is :card(question, yes, no)
      and question == card.question
      and points_to(entries, cards.size, card.yes, yes)
      and points_to(entries, cards.size, card.no, no)
  }
}

proof fn numbers_keep_paths(entries: [Entry], cards: [Card], limit: Size, jump: Jump, number: Int) {
  require are_numbered(entries, cards) and jump_forward(cards)
  require limit <= cards.size and lands_below(jump, limit)
  require points_to(entries, cards.size, jump, number)
  claim every checks: List<Check> {
    leads_along(entries, number, paths_from(cards[..limit], jump, checks))
  }

  decreases limit

  if jump is :card(at) and entries[number - 1] is :card(_, yes, no) {
    numbers_keep_paths(entries, cards, at, cards[at].yes, yes)
    numbers_keep_paths(entries, cards, at, cards[at].no, no)
  }
}
