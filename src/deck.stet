// Turns the models' trees into one deck, in which identical parts are the same cards.
import ./models { Check, Ending, Model }
import ./tree { Tree }

pub type Jump = card(Size) | end(Ending)
pub data Card { check: Check, yes: Jump, no: Jump }
pub data Start { model: Text, first: Jump }

// A card is added after the cards that it jumps to, so the deck is printed from last to first.
pub type Deck { pub readonly starts: List<Start>, pub readonly cards: List<Card> }

pub fn for_models(models: [Model]) -> Deck {
  var pile = Pile {}, starts = List<Start>()
  for model in reverse models {
    starts.insert(0, Start { model: model.name, first: pile.add_tree(tree.for_model(model)) })
  }

  Deck { starts, cards: pile.cards }
}

type Pile { cards: List<Card> = [], positions: Map<Card, Size> = Map() }

fn Pile.add_tree(edit self, questions: Tree) -> Jump {
  match questions {
    :end(ending) => :end(ending)
    :ask(check, if_yes, if_no) => {
      // Adding the yes side last puts it straight after its question in print.
      no = @add_tree(if_no)
      yes = @add_tree(if_yes)
      :card(@add_card(Card { check, yes, no }))
    }
  }
}

// Returns the card's position, and adds it only if the pile has none like it.
fn Pile.add_card(edit self, card: Card) -> Size {
  if @positions.get(card) is some(at) { return at }

  at = @cards.size
  @cards.push(card)
  @positions[card] = at
  at
}
