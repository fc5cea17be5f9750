// The word list that's in use.
import ./entries { starter }
import ./lexicon { Lexicon }

pub live lexicon = Lexicon(starter)
