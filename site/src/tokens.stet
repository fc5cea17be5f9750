// Cuts a text into words, gaps, equipment tags and everything else. All that the page knows about
// where it may join words comes from here.
import unicode

// Punctuation, line ends, tabs and gaps wide enough to be columns are all `other`.
pub type TokenKind = word | gap | tag | other

pub type Token { pub readonly kind: TokenKind, pub readonly text: Text, pub readonly start: Int }
  claim (@kind == :tag) == is_tag(@text)
  claim (@kind == :gap) == is_gap(@text)
  // Only gaps are ever closed, so they can't have anything but spaces.
  claim if @kind == :gap { @text == "\u{a0}" or @text.bytes.all(byte => byte == ' ') }
  claim if @kind == :word { @text.bytes.all(is_word_byte) }
  // A mark such as – or « is never part of a word, and nor is a loose hyphen.
  claim if @kind == :word {
    every c in @text.chars {
      unicode.is_letter(c) or c is '\u{300}'..='\u{36f}' | '0'..='9' | '-'
    }
  }
  claim if @kind == :word {
    @text.size > 0 and @text[0] != '-' and @text[@text.size - 1] != '-'
  }

// These have a digit but name a gas, as in "H2S-alarm", so they aren't taken for tags.
const formulas: List<Text> = ["H2S", "CO2", "CH4", "N2", "O2"]

fn Token.new(text: Str, start: Int) -> Token {
  claim result.text == text and result.start == start

  kind: TokenKind = if is_gap(text) {
    :gap
  } else if is_tag(text) {
    :tag
  } else if is_word(text) {
    :word
  } else {
    :other
  }

  Token { kind, text, start }
}

pub fn Token.end(self) -> Int { @start + @text.size }

// Whether a word, a gap and another word begin at this token.
pub fn is_pair(tokens: [Token], at: Int) -> Bool {
  0 <= at < tokens.size - 2
    and tokens[at].kind == :word
    and tokens[at + 1].kind == :gap
    and tokens[at + 2].kind == :word
}

// Whether a letter or a digit comes next, once any connectors have been passed.
spec fn has_letter_ahead(text: Str, at: Int) -> Bool {
  decreases text.size - at

  0 <= at < text.size and match class_at(text, at) {
    :letter_or_digit => true
    :connector | :within => has_letter_ahead(text, at + 1)
    :space | :mark => false
  }
}

spec fn has_letter_behind(text: Str, at: Int) -> Bool {
  0 < at <= text.size and match class_at(text, at - 1) {
    :letter_or_digit => true
    :connector | :within => has_letter_behind(text, at - 1)
    :space | :mark => false
  }
}

// Whether a tag would be broken if it were cut at this place.
spec fn is_tied(text: Str, at: Int) -> Bool {
  class_at(text, at) == :within or (has_letter_behind(text, at) and has_letter_ahead(text, at))
}

// A tag as README.md describes one: it's tied all through, and to nothing on either side.
spec fn is_whole_tag(text: Str, start: Int, end: Int) -> Bool {
  0 <= start < end <= text.size
    and class_at(text, start) == :letter_or_digit
    and not is_tied(text, start)
    and not is_tied(text, end)
    and (every at in start + 1..end { is_tied(text, at) })
    and is_tag(text[start..end])
}

spec fn has_tag(tokens: [Token], start: Int, end: Int) -> Bool {
  any token in tokens {
    token.kind == :tag and token.start == start and token.start + token.text.size == end
  }
}

pub spec fn spelled_by(tokens: [Token]) -> [u8] { tokens.flat_map(token => token.text.bytes) }

// Whether each token starts where those before it end.
pub spec fn are_placed(tokens: [Token], start: Int) -> Bool {
  every i, token in tokens { token.start == start + spelled_by(tokens[..i]).size }
}

pub proof fn cuts_at_tokens(tokens: [Token], first: Int, last: Int) {
  require are_placed(tokens, 0) and 0 <= first <= last < tokens.size

  spec text = spelled_by(tokens)
  spec end = tokens[last].start + tokens[last].text.size
  claim 0 <= tokens[first].start <= end <= text.size
  claim text[..tokens[first].start] == spelled_by(tokens[..first])
  claim text[end..] == spelled_by(tokens[last + 1..])
}

pub fn scan(text: Str) -> List<Token> {
  claim spelled_by(result) == text.bytes and are_placed(result, 0)

  // Each tag is one token, so no word has any part of it.
  claim every start in 0..text.size {
    every end in 0..=text.size {
      if is_whole_tag(text, start, end) { has_tag(result, start, end) }
    }
  }

  var tokens = List<Token>(), at = 0
  while at < text.size {
    // Each run starts at a place where no tag would be cut.
    invariant 0 <= at <= text.size and not is_tied(text, at)
    invariant spelled_by(tokens) == text.bytes[..at] and are_placed(tokens, 0)

    // No tag starts inside a run, so each that starts before this one has been taken whole.
    invariant every start in 0..at {
      every end in 0..=text.size {
        if is_whole_tag(text, start, end) { has_tag(tokens, start, end) }
      }
    }

    end = end_of_run(text, at)
    run = text[at..end]
    tokens.append(if is_tag(run) { [Token(run, at)] } else { pieces_of(run, at) })
    at = end
  }

  tokens
}

// A run that isn't a tag, such as "olje/vann", falls apart at everything but its hyphens.
fn pieces_of(run: Str, start: Int) -> List<Token> {
  claim spelled_by(result) == run.bytes and are_placed(result, start)

  var tokens = List<Token>(), at = 0
  while at < run.size {
    piece = first_piece(run[at..])
    tokens.push(Token(piece, start + at))
    at += piece.size
  }

  tokens
}

// What starts at a byte. `within` is for the later bytes of a character such as ø.
type Class = letter_or_digit | connector | space | mark | within

fn class_at(text: Str, at: Int) -> Class {
  claim (result == :within) == not text.is_boundary(at)
  claim if at == text.size { result == :mark }
  claim if text.get(at) is some('a'..='z' | 'A'..='Z' | '0'..='9') { result == :letter_or_digit }
  claim if text.get(at) is some('-' | '/' | '.' | '_' | ':' | '+') { result == :connector }

  var rest = text.slice(at, text.size) else return :within
  match rest.next_char() {
    some(c) if is_letter_or_digit(c) => :letter_or_digit
    some(c) if is_connector(c) => :connector
    some(' ') => :space
    else => :mark
  }
}

// A run is some spaces, a single mark, or letters and digits with any connectors between them.
fn end_of_run(text: Str, start: Int) -> Int {
  proved require 0 <= start < text.size and not is_tied(text, start)
  claim start < result <= text.size and not is_tied(text, result)
  claim every at in start + 1..result {
    is_tied(text, at) or (class_at(text, start) == :space and class_at(text, at) == :space)
  }

  first = class_at(text, start)
  var end = start + 1
  for at in start + 1..text.size {
    invariant start < end <= at and (end == at or class_at(text, end) == :connector)
    invariant if first == :letter_or_digit { has_letter_behind(text, at) } else { end == at }
    invariant first == :letter_or_digit
      or not (has_letter_behind(text, at) and has_letter_ahead(text, at))

    // The connectors since `end` are part of the run if another letter comes.
    invariant every place in end..at {
      has_letter_behind(text, place) and has_letter_ahead(text, place) == has_letter_ahead(text, at)
    }

    match (first, class_at(text, at)) {
      (_, :within) => if end == at { end = at + 1 }
      (:letter_or_digit, :letter_or_digit) | (:space, :space) => end = at + 1
      (:letter_or_digit, :connector) => {}
      else => break
    }
  }

  end
}

// The spaces, the single mark, or the word that a run starts with. A word goes on past a hyphen,
// but not past two.
fn first_piece(run: Str) -> Str {
  if run.starts_with(" ") { return run }

  var size = 0, seen = 0
  for c in run.chars {
    if is_letter_or_digit(c) {
      size = seen + c.utf8_size()
    } else if size == 0 or seen > size or c != '-' {
      break
    }

    seen += c.utf8_size()
  }

  if size == 0 { run.first_chars(1) } else { run[..size] }
}

// Tags follow many schemes, so whatever has a digit is treated as one, and so is a name that's
// held together by an underscore.
pub fn is_tag(text: Str) -> Bool {
  // The only digit that doesn't make a tag is the one in a formula at its front.
  claim every at, byte in text.bytes {
    if byte is '0'..='9' and not result {
      any formula in formulas {
        at < formula.size and text.upper_ascii().starts_with(formula)
      }
    }
  }

  claim if text.size > 1 and text.has('_') { result }
  claim if result { text.bytes.any(byte => byte is '0'..='9' | '_') }

  (front, rest) = text.cut('-')
  checked = if formulas.has(front.upper_ascii()) { rest else "" } else { text }
  checked.bytes.any(byte => byte.is_digit()) or (text.size > 1 and text.has('_'))
}

pub fn is_gap(text: Str) -> Bool { text == " " or text == "  " or text == "\u{a0}" }

fn is_word(text: Str) -> Bool {
  text.bytes.all(is_word_byte)
    and text.chars.all(c => is_letter_or_digit(c) or c == '-')
    and not (text.is_empty() or text.starts_with("-") or text.ends_with("-"))
}

fn is_word_byte(byte: u8) -> Bool { byte is 'a'..='z' | 'A'..='Z' | '0'..='9' | '-' | 128..=255 }

// Pasted text may have any dash or a minus sign for a tag's hyphen, and marks that can't be seen.
fn is_connector(c: Char) -> Bool {
  if c < '\u{80}' { return c is '-' | '/' | '.' | '_' | ':' | '+' }
  c == '−' or unicode.category(c) == :dash_punctuation or unicode.is_default_ignorable(c)
}

// The range is the accents that follow their letter, as the ring of "å" does in some pasted text.
pub fn is_letter(c: Char) -> Bool { unicode.is_letter(c) or c is '\u{300}'..='\u{36f}' }

fn is_letter_or_digit(c: Char) -> Bool { is_letter(c) or c.is_digit() }
