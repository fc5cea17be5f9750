// A slow, plain reading of README.md's rule. It shares no code with the page, so that a slip there
// shows as a difference.
import unicode

fn is_connecting(c: Char) -> Bool { "-/._:+‐‑‒–".char_list().has(c) }

fn is_in_run(c: Char) -> Bool {
  unicode.is_letter(c) or c is '0'..='9' | '\u{300}'..='\u{36f}' or is_connecting(c)
}

pub fn tags_in(text: Str) -> List<Text> {
  var tags = List<Text>()
  for stretch in unicode.split_where(text, c => not is_in_run(c)) {
    run = unicode.trim_where(stretch, is_connecting)
    var pieces: List<Text> = run.split_text("-").map(piece => "{piece}")
    if pieces[0].lower_ascii() is "h2s" | "co2" | "ch4" | "n2" | "o2" { pieces.remove(0) }
    if pieces.join("").chars.any(c => c is '0'..='9' | '_') { tags.push(run) }
  }

  tags
}
