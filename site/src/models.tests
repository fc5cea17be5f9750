// A slow, plain reading of the rule for equipment tags, under "Words, spaces and tags" in
// README.md. It shares no code with the page, so that a slip there shows as a difference.
import unicode

// What a hyphen may have become in pasted text, and marks that nobody can see there.
pub const dashes = "‐‑‒–—―−⸺﹘﹣－"
pub const unseen = "\u{ad}\u{200b}\u{200c}\u{200d}\u{200e}\u{200f}\u{202c}\u{2060}\u{feff}"

fn is_connecting(c: Char) -> Bool { "-/._:+{dashes}{unseen}".char_list().has(c) }

fn is_in_run(c: Char) -> Bool {
  unicode.is_letter(c) or c is '0'..='9' | '\u{300}'..='\u{36f}' or is_connecting(c)
}

pub fn tags_in(text: Str) -> List<Text> {
  var tags = List<Text>()
  for stretch in unicode.split_where(text, c => not is_in_run(c)) {
    run = unicode.trim_where(stretch, is_connecting)
    var pieces: List<Text> = run.split_text("-").map(piece => "{piece}")
    if pieces[0].lower_ascii() is "h2s" | "co2" | "ch4" | "n2" | "o2" { pieces.remove(0) }
    if pieces.join("").chars.any(c => c is '0'..='9' | '_') { tags.push(run) }
  }

  tags
}

// This doesn't use the scanner, so that it would notice a mistake there.
pub fn marks_and_digits(text: Str) -> List<Char> {
  text.char_list().filter(c => c.is_digit() or ",.\n\t/–+_«".char_list().has(c))
}
