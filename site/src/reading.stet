// Finds the likeliest way to read a word as a row of listed pieces.
import ./entries { fold }
import ./lexicon {
  Lexicon, Piece, Reading, Setting, ends_in_double_consonant, has_true_link, is_front_reading,
  stem_cost,
}

// The search takes time by the square of a word's size. No real word comes near this.
const longest_word = 160

// A guess is priced so that a listed stem has to have four letters to be picked out of an unknown
// word's edge, and six from its middle. Shorter ones turn up by chance.
const guess_cost = 10
const guess_cost_per_byte = 4
const shortest_guess = 3

// `as_word` ends in a head, like "sikkerhetsventilen". `as_front` is ready for another piece, like
// "sikkerhets". A plain noun is both.
pub data Readings { as_word: Reading? = none, as_front: Reading? = none }

// With `guesses`, letters that match nothing in the list become unknown pieces. With `must_split`,
// the word isn't read as one stem, even if it's listed whole.
pub fn read(
  lexicon: Lexicon,
  word: Str,
  setting: Setting = :elsewhere,
  guesses: Bool = false,
  must_split: Bool = false,
) -> Readings {
  claim if result.as_front is some(front) { has_true_link(front, word) }

  if word.size > longest_word { return Readings {} }
  letters = fold(word)

  // fronts[n] is the likeliest reading of the first n bytes as front pieces.
  var fronts: List<Reading?> = List.filled(letters.size + 1, none), as_word: Reading? = none
  fronts[0] = Reading {}
  for start in 0..letters.size {
    invariant have_true_links(fronts, letters)

    so_far = copy fronts[start] else continue
    rest = letters[start..]
    if gives_up_link(lexicon, so_far, rest, guesses) { continue }
    if (start == 0 or word[start - 1] == '-')
        and lexicon.clear_abbreviation(word[start..], setting) is some(entry) {
      piece = Piece { role: :stem(entry), size: entry.spelling.size }
      improve(edit fronts[start + piece.size], so_far, Reading { pieces: [piece], cost: stem_cost })
      continue
    }

    for step in steps(lexicon, rest, guesses) {
      invariant have_true_links(fronts, letters)

      end = start + step.pieces.sum(piece => piece.size)
      if must_split and end - start == letters.size { continue }
      improve(edit fronts[end], so_far, step)
    }

    if must_split and start == 0 { continue }
    if lexicon.heads.get(rest) is some(head) { improve(edit as_word, so_far, head) }
  }

  Readings { as_word, as_front: fronts[letters.size] }
}

spec fn have_true_links(fronts: [Reading?], letters: [u8]) -> Bool {
  fronts.size == letters.size + 1 and every size, front in fronts {
    if front is some(reading) { has_true_link(reading, letters[..size]) }
  }
}

spec fn is_step(step: Reading, letters: [u8]) -> Bool {
  size = step.pieces.sum(piece => piece.size)
  0 <= size <= letters.size and is_front_reading(step, letters[..size])
}

// Whether reading on from here would take a stem's linking s for the start of the next piece,
// though the word can be read with it as the link. So redningslag has no "slag" in it.
fn gives_up_link(lexicon: Lexicon, so_far: Reading, rest: Str, guesses: Bool) -> Bool {
  after = rest.strip_prefix("s") else return false
  so_far.pieces.last()?.role is some(:stem(entry))
    and entry.link == :s
    and can_read(lexicon, after, guesses)
}

// Whether the letters are a row of listed pieces. With `guesses`, they need only begin with one.
fn can_read(lexicon: Lexicon, letters: Str, guesses: Bool) -> Bool {
  var is_reached = List.filled(letters.size + 1, false)
  is_reached[0] = true
  for start in 0..letters.size {
    if not is_reached[start] { continue }
    if (guesses and start > 0) or lexicon.heads.has(letters[start..]) { return true }
    for step in steps(lexicon, letters[start..], false) {
      is_reached[start + step.pieces.sum(piece => piece.size)] = true
    }
  }

  is_reached[letters.size]
}

// The front pieces that the letters could start with.
fn steps(lexicon: Lexicon, letters: Str, guesses: Bool) -> List<Reading> {
  claim every step in result { is_step(step, letters) }

  if letters.starts_with("-") {
    return [Reading { pieces: [Piece { role: :hyphen, size: 1 }] }]
  }

  (reach, _) = letters.cut('-')
  var found = List<Reading>()
  for size in 1..=reach.size {
    front = reach.slice(0, size) else continue
    if lexicon.fronts.get(front) is some(form) {
      found.push(form)
      if form.pieces is [stem] and ends_in_double_consonant(front) {
        found.push(shortened(stem, form))
      }
    }

    if guesses and (size == reach.size or front.char_count() >= shortest_guess) {
      found.push(guess(size))
    }
  }

  found
}

// Norwegian never writes a consonant three times, so trykk and kammer share a k in trykkammer.
fn shortened(stem: Piece, form: Reading) -> Reading {
  Reading { pieces: [Piece { ..stem, size: stem.size - 1 }], cost: form.cost + 1 }
}

fn guess(size: Int) -> Reading {
  Reading {
    pieces: [Piece { role: :unknown, size }],
    cost: guess_cost + size * guess_cost_per_byte,
  }
}

fn improve(edit best: Reading?, so_far: Reading, step: Reading) {
  cost = so_far.cost + step.cost
  if best is some(rival) and rival.cost <= cost { return }
  best = Reading { pieces: so_far.pieces + step.pieces, cost }
}

pub fn Readings.likeliest(self) -> Reading? {
  if @as_front is some(front) and front.is_likelier_than(@as_word) { front } else { @as_word }
}
