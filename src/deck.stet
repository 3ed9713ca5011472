// Turns the models' trees into one deck, in which identical parts are the same cards.
import ./models { Check, Ending, Model, Signs }
import ./rules {
  can_show, never_sounds_repeated, questions_are_distinct, remedies_are_distinct, words_of,
}
import ./sounds { sound_alike }
import ./tree { Tree }
import ./ways { ModelWays, models_of }

pub type Jump = card(Size) | end(Ending)

// A card has only what's printed, since its words may stand for another check on another model.
pub data Card { question: Text, yes: Jump, no: Jump }

pub data Start { model: Text, first: Jump }

// A card is added after the cards that it jumps to, so the deck is printed from last to first.
pub type Deck { pub readonly starts: List<Start>, pub readonly cards: List<Card> }
  claim every start in @starts { lands_below(start.first, @cards.size) }
  claim jump_forward(@cards)
  claim are_distinct(@cards)

pub spec fn lands_below(jump: Jump, limit: Int) -> Bool {
  if jump is :card(at) { at < limit } else { true }
}

// Rule 5. A lower position is printed later.
pub spec fn jump_forward(cards: [Card]) -> Bool {
  every at, card in cards { lands_below(card.yes, at) and lands_below(card.no, at) }
}

spec fn are_distinct(cards: [Card]) -> Bool {
  every at, card in cards {
    every other in 0..at { cards[other] != card }
  }
}

// What a card's question is to a model with these checks. If it isn't one of them, rule 2 is broken
// whatever its difficulty.
spec fn check_asked_by(question: Text, checks: [Check]) -> Check {
  own = checks.first_where(check => check.question == question)
  Check { question, difficulty: own?.difficulty else 0 }
}

spec fn has_one_check_per_question(model: Model) -> Bool {
  every check in model.checks { check_asked_by(check.question, model.checks) == check }
}

// All the paths that follow this jump, on a model with these checks. A Deck has no jump that misses
// its cards.
pub spec fn paths_from(cards: [Card], jump: Jump, checks: [Check]) -> Tree {
  decreases cards.size

  match jump {
    :end(ending) => :end(ending)
    :card(at) => {
      if at >= cards.size { return :end(:specialist) }
      card = cards[at]
      :ask(
        check_asked_by(card.question, checks),
        paths_from(cards[..at], card.yes, checks),
        paths_from(cards[..at], card.no, checks),
      )
    }
  }
}

spec fn serves(cards: [Card], start: Start, model: Model) -> Bool {
  paths = paths_from(cards, start.first, model.checks)
  start.model == model.name
    and paths.asks_fairly(model)
    and paths.settles_faults(model)
    and paths.has_only_listed_paths(model)
    and paths.every_answer_matters()
}

// Rules 1 to 4 and 6, for each of the models.
pub spec fn Deck.serves_all(self, models: [Model]) -> Bool {
  @starts.size == models.size and every at, model in models { serves(@cards, @starts[at], model) }
}

// The harm that rules 3 and 4 prevent. However a listed fault shows, its caller hears that fault's
// own remedy, unless another fault could give all the same answers and they get a specialist.
pub spec fn Deck.never_misleads(self, models: [Model]) -> Bool {
  @starts.size == models.size and every number, model in models {
    every at, fault in model.faults {
      every signs: Signs {
        if can_show(model.checks, fault, signs) {
          ending = paths_from(@cards, @starts[number].first, model.checks).ending(signs)
          words_of(ending) == fault.remedy
            or (ending == :specialist and any other, rival in model.faults {
              other != at and can_show(model.checks, rival, signs)
            })
        }
      }
    }
  }
}

// Rule 1, for any caller, whatever their answers.
pub spec fn Deck.questions_sound_different(self, models: [Model]) -> Bool {
  @starts.size == models.size and every at, model in models {
    every signs: Signs {
      never_sounds_repeated(paths_from(@cards, @starts[at].first, model.checks).asked(signs))
    }
  }
}

// Rule 10, for any two callers, whatever their models and their answers.
pub spec fn Deck.endings_sound_different(self, models: [Model]) -> Bool {
  @starts.size == models.size and every at, model in models {
    every other_at, other in models {
      every signs: Signs {
        every other_signs: Signs {
          first = paths_from(@cards, @starts[at].first, model.checks).ending(signs)
          second = paths_from(@cards, @starts[other_at].first, other.checks).ending(other_signs)
          first == second or not sound_alike(words_of(first), words_of(second))
        }
      }
    }
  }
}

proof fn Deck.keeps_questions_apart(self, models: [Model]) {
  require @serves_all(models)
  require questions_are_distinct(models)
  claim @questions_sound_different(models)

  prove every at, model in models {
    every signs: Signs {
      never_sounds_repeated(paths_from(@cards, @starts[at].first, model.checks).asked(signs))
    }
  } by {
    rules.distinct_questions_sound_different(
      model.checks,
      paths_from(@cards, @starts[at].first, model.checks).asked(signs),
    )
  }
}

proof fn Deck.keeps_endings_apart(self, models: [Model]) {
  require @serves_all(models) and remedies_are_distinct(models)
  claim @endings_sound_different(models)

  prove every at, model in models {
    paths_from(@cards, @starts[at].first, model.checks).has_only_due_endings(model)
  } by {
    tree.endings_are_due(paths_from(@cards, @starts[at].first, model.checks), model)
  }
}

pub fn for_models(all_ways: [ModelWays]) -> Deck {
  spec models = models_of(all_ways)
  proved require every model in models { has_one_check_per_question(model) }
  claim result.serves_all(models)
  claim result.never_misleads(models)
  claim if questions_are_distinct(models) { result.questions_sound_different(models) } by {
    result.keeps_questions_apart(models)
  }

  claim if remedies_are_distinct(models) { result.endings_sound_different(models) } by {
    result.keeps_endings_apart(models)
  }

  var pile = Pile {}, starts = List<Start>()
  for at, listed in reverse all_ways {
    invariant starts.size == models.size - at
    invariant every done, start in starts {
      lands_below(start.first, pile.cards.size) and serves(pile.cards, start, models[at + done])
    }

    questions = tree.for_model(listed)
    first = pile.add_tree(questions)
    prove paths_from(pile.cards, first, listed.model.checks) == questions
    starts.insert(0, Start { model: listed.model.name, first })
  }

  Deck { starts, cards: pile.cards }
}

type Pile { cards: List<Card> = [], positions: Map<Card, Size> = Map() }
  claim jump_forward(@cards)
  claim are_distinct(@cards)
  claim every card, at in @positions { at < @cards.size and @cards[at] == card }
  claim every card in @cards { @positions.has(card) }

fn Pile.add_tree(edit self, questions: Tree) -> Jump {
  claim (old @cards).is_prefix_of(@cards)
  claim lands_below(result, @cards.size)
  claim every checks: List<Check> {
    if every check in questions.checks() { check_asked_by(check.question, checks) == check } {
      paths_from(@cards, result, checks) == questions
    }
  }

  match questions {
    :end(ending) => :end(ending)
    :ask(check, if_yes, if_no) => {
      // Adding the yes side last puts it straight after its question in print.
      no = @add_tree(if_no)
      yes = @add_tree(if_yes)
      :card(@add_card(Card { question: check.question, yes, no }))
    }
  }
}

// Returns the card's position, and adds it only if the pile has none like it.
fn Pile.add_card(edit self, card: Card) -> Size {
  proved require lands_below(card.yes, @cards.size) and lands_below(card.no, @cards.size)
  claim (old @cards).is_prefix_of(@cards)
  claim result < @cards.size and @cards[result] == card

  if @positions.get(card) is some(at) { return at }

  at = @cards.size
  @cards.push(card)
  @positions[card] = at
  at
}
