// Cuts a text into words, gaps, equipment tags and everything else. All that the page knows about
// where it may join words comes from here.
import unicode

// Punctuation, line ends, tabs and gaps wide enough to be columns are all `other`.
pub type TokenKind = word | gap | tag | other

pub type Token { pub readonly kind: TokenKind, pub readonly text: Text, pub readonly start: Int }
  claim if @kind == :word { not is_tag(@text) }
  claim (@kind == :gap) == is_gap(@text)
  claim if @kind == :word { @text.bytes.all(is_word_byte) }

// These have a digit but name a gas, as in "H2S-alarm", so they aren't taken for tags.
const formulas: List<Text> = ["H2S", "CO2", "CH4", "N2", "O2"]

fn Token.new(text: Str, start: Int) -> Token {
  claim result.text == text and result.start == start

  kind: TokenKind = if is_gap(text) {
    :gap
  } else if is_tag(text) {
    :tag
  } else if is_word(text) {
    :word
  } else {
    :other
  }

  Token { kind, text, start }
}

pub fn Token.end(self) -> Int { @start + @text.size }

pub fn scan(text: Str) -> List<Token> {
  claim result.flat_map(token => token.text.bytes) == text.bytes

  var tokens = List<Token>(), at = 0
  while at < text.size {
    end = end_of_run(text, at)
    if is_tag(text[at..end]) {
      tokens.push(Token(text[at..end], at))
      at = end
    }

    // A run that isn't a tag, such as "olje/vann", falls apart at everything but its hyphens.
    while at < end {
      piece = first_piece(text[at..end])
      tokens.push(Token(piece, at))
      at += piece.size
    }
  }

  tokens
}

// What starts at a byte. `within` is for the later bytes of a character such as ø.
type Class = letter_or_digit | connector | space | mark | within

fn class_at(text: Str, at: Int) -> Class {
  var rest = text.slice(at, text.size) else return :within
  match rest.next_char() {
    some(c) if is_letter_or_digit(c) => :letter_or_digit
    some(c) if is_connector(c) => :connector
    some(' ') => :space
    else => :mark
  }
}

// A run is some spaces, a single mark, or letters and digits with any connectors between them.
fn end_of_run(text: Str, start: Int) -> Int {
  first = class_at(text, start)
  var end = start + 1
  for at in start + 1..text.size {
    match (first, class_at(text, at)) {
      (_, :within) => if end == at { end = at + 1 }
      (:letter_or_digit, :letter_or_digit) | (:space, :space) => end = at + 1
      (:letter_or_digit, :connector) => {}
      else => break
    }
  }

  end
}

// The spaces, the single mark, or the word that a run starts with. A word goes on past a hyphen,
// but not past two.
fn first_piece(run: Str) -> Str {
  if run.starts_with(" ") { return run }

  var size = 0, seen = 0
  for c in run.chars {
    if is_letter_or_digit(c) {
      size = seen + c.utf8_size()
    } else if size == 0 or seen > size or c != '-' {
      break
    }

    seen += c.utf8_size()
  }

  if size == 0 { run.first_chars(1) } else { run[..size] }
}

// Tags follow many schemes, so whatever has a digit is treated as one, and so is a name that's
// held together by an underscore.
pub fn is_tag(text: Str) -> Bool {
  (front, rest) = text.cut('-')
  checked = if formulas.has(front.upper_ascii()) { rest else "" } else { text }
  checked.bytes.any(byte => byte.is_digit()) or (text.size > 1 and text.has('_'))
}

pub fn is_gap(text: Str) -> Bool { text == " " or text == "  " or text == "\u{a0}" }

fn is_word(text: Str) -> Bool {
  text.bytes.all(is_word_byte) and text.first_chars(1).chars.any(is_letter_or_digit)
}

fn is_word_byte(byte: u8) -> Bool { byte is 'a'..='z' | 'A'..='Z' | '0'..='9' | '-' | 128..=255 }

// Word processors turn a tag's hyphens into dashes, and those hold it together too.
fn is_connector(c: Char) -> Bool {
  c is '-' | '/' | '.' | '_' | ':' | '+' | '\u{2010}'..='\u{2013}'
}

// The range is the accents that follow their letter, as the ring of "å" does in some pasted text.
pub fn is_letter(c: Char) -> Bool { unicode.is_letter(c) or c is '\u{300}'..='\u{36f}' }

fn is_letter_or_digit(c: Char) -> Bool { is_letter(c) or c.is_digit() }
