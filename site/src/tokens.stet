// Cuts a text into words, gaps, equipment tags and everything else. All that the page knows about
// where it may join words comes from here.
import unicode

// Punctuation, line ends, tabs and gaps wide enough to be columns are all `other`.
pub type TokenKind = word | gap | tag | other

pub type Token { pub readonly kind: TokenKind, pub readonly text: Text, pub readonly start: Int }
  claim if @kind == :word { not is_tag(@text) }
  claim (@kind == :gap) == is_gap(@text)
  claim if @kind == :word { @text.bytes.all(is_word_byte) }

// These have a digit but name a gas, as in "H2S-alarm", so they aren't taken for tags.
const formulas: List<Text> = ["H2S", "CO2", "CH4", "N2", "O2"]

fn Token.new(text: Str, start: Int) -> Token {
  claim result.text == text and result.start == start

  kind: TokenKind = if is_gap(text) {
    :gap
  } else if is_tag(text) {
    :tag
  } else if is_word(text) {
    :word
  } else {
    :other
  }

  Token { kind, text, start }
}

pub fn Token.end(self) -> Int { @start + @text.size }

pub fn scan(text: Str) -> List<Token> {
  claim result.flat_map(token => token.text.bytes) == text.bytes

  var tokens = List<Token>(), at = 0, run_end = 0
  while at < text.size {
    var size = 0
    if at >= run_end {
      run = first_run(text[at..], is_connector)
      run_end = at + run.size
      if is_tag(run) { size = run.size }
    }

    // A run that isn't a tag, such as "olje/vann", falls apart at everything but its hyphens.
    if size == 0 { size = first_run(text[at..], c => c == '-').size }
    tokens.push(Token(text[at..at + size], at))
    at += size
  }

  tokens
}

// The spaces, the single mark, or the letters and digits that the text starts with. Letters and
// digits go on past a character that `connects` them.
fn first_run(text: Str, connects: fn(Char) -> Bool) -> Str {
  (spaces, _) = unicode.split_prefix_where(text, c => c == ' ')
  if not spaces.is_empty() { return spaces }

  var size = 0, seen = 0
  for c in text.chars {
    if is_letter_or_digit(c) {
      size = seen + c.utf8_size()
    } else if size == 0 or seen > size or not connects(c) {
      break
    }

    seen += c.utf8_size()
  }

  if size == 0 { text.first_chars(1) } else { text[..size] }
}

// Tags follow many schemes, so whatever has a digit is treated as one, and so is a name that's
// held together by an underscore.
pub fn is_tag(text: Str) -> Bool {
  (front, rest) = text.cut('-')
  checked = if formulas.has(front.upper_ascii()) { rest else "" } else { text }
  checked.bytes.any(byte => byte.is_digit()) or (text.size > 1 and text.has('_'))
}

pub fn is_gap(text: Str) -> Bool { text == " " or text == "  " or text == "\u{a0}" }

fn is_word(text: Str) -> Bool {
  text.bytes.all(is_word_byte) and text.first_chars(1).chars.any(is_letter_or_digit)
}

fn is_word_byte(byte: u8) -> Bool { byte is 'a'..='z' | 'A'..='Z' | '0'..='9' | '-' | 128..=255 }

// Word processors turn a tag's hyphens into dashes, and those hold it together too.
fn is_connector(c: Char) -> Bool {
  c is '-' | '/' | '.' | '_' | ':' | '+' | '\u{2010}'..='\u{2013}'
}

// The range is the accents that follow their letter, as the ring of "å" does in some pasted text.
pub fn is_letter(c: Char) -> Bool { unicode.is_letter(c) or c is '\u{300}'..='\u{36f}' }

fn is_letter_or_digit(c: Char) -> Bool { is_letter(c) or c.is_digit() }
