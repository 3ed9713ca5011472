// Writes a deck in the form that legacy/cards.py reads.
import ./deck { Deck, Jump }
import ./models { Ending }

pub fn deck_text(cards: Deck) -> Text {
  numbers = Numbers.new(cards)
  var text = "HEARING AID HELP CARDS\n\n"
  for start in cards.starts {
    text.add("Start at {numbers.of(start.first)} for {start.model}\n")
  }

  for at, card in reverse cards.cards {
    text.add("\nCard {numbers.of(:card(at))}: {card.check.question}\n")
    text.add("  Yes: go to {numbers.of(card.yes)}\n")
    text.add("  No: go to {numbers.of(card.no)}\n")
  }

  for ending, number in numbers.endings {
    text.add(match ending {
      :remedy(remedy) => "\nRemedy {number}: {remedy}\n"
      :specialist => "\nSpecialist {number}: Refer the caller to a specialist.\n"
    })
  }

  text
}

// The cards are numbered from 1, and the endings follow in the order that they're first mentioned.
type Numbers { card_count: Size, endings: Map<Ending, Int> = Map() }

fn Numbers.new(cards: Deck) -> Numbers {
  var numbers = Numbers { card_count: cards.cards.size }
  for start in cards.starts { numbers.mention(start.first) }
  for card in reverse cards.cards {
    numbers.mention(card.yes)
    numbers.mention(card.no)
  }

  numbers
}

fn Numbers.mention(edit self, jump: Jump) {
  if jump is :end(ending) and not @endings.has(ending) {
    @endings[ending] = @card_count + @endings.size + 1
  }
}

fn Numbers.of(self, jump: Jump) -> Int {
  match jump {
    :card(at) => @card_count - at
    :end(ending) => @endings.get(ending) else panic("every ending was given a number")
  }
}
