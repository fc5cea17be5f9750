// What the page can offer for some words.
import ./joining { Rule }

// A way to write the words, and what they then mean.
pub data Choice { text: Text, meaning: Text }

// An offer that has a way to write the words `apart` is a question, which only the writer answers.
pub data Offer { joined: Choice, apart: Choice? = none, rules: List<Rule> }
