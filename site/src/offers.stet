// What the page can offer for some words.
import ./joining { Rule }

// A way to write the words, and what they then mean.
pub data Choice { text: Text, meaning: Text }

// An offer that has a way to write the words `apart` is a question, which only the writer answers.
pub type Offer {
  pub readonly joined: Choice,
  pub readonly apart: Choice?,
  pub readonly rules: List<Rule>,
}
  // A question's two answers never have the same meaning.
  claim if @apart is some(apart) { apart.meaning != @joined.meaning }

pub fn Offer.new(joined: Choice, rules: List<Rule>, apart: Choice? = none) -> Offer {
  claim result.joined == joined and result.rules == rules and result.apart?.text == apart?.text
  claim apart?.meaning == joined.meaning or result.apart == apart

  // The list can give a compound any meaning, even the very words that the page has for it apart.
  if apart is some(same) and same.meaning == joined.meaning {
    labeled = Choice { ..same, meaning: "{same.meaning} (written apart)" }
    return Offer { joined, apart: labeled, rules }
  }

  Offer { joined, apart, rules }
}
