// Finds two texts that sound alike. The Index is only for speed, and the search is proved to agree
// with `sound_alike`.
part of sounds

// Finds the first text that sounds like an earlier one, and returns the two in order.
pub fn find_alike(texts: [Text]) -> (Text, Text)? {
  claim (result is none) == none_sound_alike(texts)
  claim if result is some((first, second)) {
    sound_alike(first, second)
      and any later, text in texts { text == second and texts[..later].has(first) }
  }

  places = texts.map(text => places_in(text))
  var by_words = Map<Text, Index>()
  for at, text in texts {
    // Each earlier text is filed under its words and its first places, and nothing else is.
    invariant every words: Text {
      every route: List<Place> {
        every earlier: Size {
          (by_words.get(words) is some(index) and index.has(route, earlier))
            == (earlier < at
              and words == bare_words(texts[earlier])
              and are_alike(places[earlier].first_items(index_depth), route))
        }
      }
    }

    // A pair would have ended the loop.
    invariant none_sound_alike(texts[..at])

    prove every earlier in 0..at {
      sound_alike(texts[earlier], text)
        == (bare_words(texts[earlier]) == bare_words(text)
          and are_alike(places[earlier], places[at]))
    }

    prove every earlier in 0..at {
      if are_alike(places[earlier], places[at]) {
        are_alike(places[earlier].first_items(index_depth), places[at].first_items(index_depth))
      }
    }

    route = places[at].first_items(index_depth)
    edit index = by_words.get_or_insert(bare_words(text), Index {})
    alike = index.find(route).filter(earlier => are_alike(places[earlier], places[at]))
    prove every earlier: Size {
      alike.has(earlier) == (earlier < at and sound_alike(texts[earlier], text))
    }

    if alike.min_by(earlier => distance(texts[earlier], text)) is some(earlier) {
      return (texts[earlier], text)
    }

    index.add(route, at)
  }

  none
}

// A text may sound like several that differ from each other, and a message names the closest.
// Returns 0 for the closest kind of pair, and 3 for one that's alike only place by place.
fn distance(first: Str, second: Str) -> Int {
  differs_as_written = key_as_written(first) != key_as_written(second)
  differs_closed_up = key_closed_up(first) != key_closed_up(second)
  match (differs_as_written, differs_closed_up) {
    (false, false) => 0
    (false, true) => 1
    (true, false) => 2
    (true, true) => 3
  }
}

// The positions of texts, filed by their first places, so that not every pair has to be compared.
type Index { here: List<Size> = [], next: Map<Place, Index> = Map() }

const index_depth = 100  // A text may have more places than the stack has room for.

// The position was filed under places like these.
spec fn Index.has(self, route: [Place], at: Size) -> Bool {
  decreases route.size

  place = route.first() else return @here.has(at)
  any other, rest in @next { other.is_like(place) and rest.has(route[1..], at) }
}

fn Index.add(edit self, route: [Place], at: Size) {
  claim every other: List<Place> {
    every found: Size {
      @has(other, found)
        == ((old self).has(other, found) or (found == at and are_alike(route, other)))
    }
  }

  place = route.first() else return @here.push(at)
  @next.get_or_insert(place, Index {}).add(route[1..], at)
}

fn Index.find(self, route: [Place]) -> List<Size> {
  claim every at: Size { result.has(at) == @has(route, at) }

  place = route.first() else return @here
  var found = List<Size>()
  for other, rest in @next {
    invariant every at: Size {
      found.has(at) == any done, filed in @next {
        not _rest.has(done) and done.is_like(place) and filed.has(route[1..], at)
      }
    }

    if other.is_like(place) { found.append(rest.find(route[1..])) }
  }

  found
}
