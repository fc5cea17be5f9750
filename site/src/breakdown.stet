// Draws a word as a run of pipe: a section for each stem, with a weld for each linking letter.
import ./compounds { Compound, Part }
import ./entries { fold }
import ./lookup { Lookup }

pub view Breakdown(found: Lookup) {
  <div class="breakdown">
    for i, compound in found.compounds key i {
      <Pipe compound={compound} is_still_apart={found.is_still_apart}/>
    }
  </div>
}

view Pipe(compound: Compound, is_still_apart: Bool) {
  <figure>
    <figcaption>
      if is_still_apart { <small>"Joined: "</small> }
      <b lang="nb">{compound.word}</b>
      " "
      <span class="sense">{sense(compound)}</span>
    </figcaption>
    <ol>
      for i, part in compound.parts key i {
        <li class={class_of(part)}>
          <span class="letters" lang="nb">{part.text}</span>
          <span class="gloss">{gloss(part)}</span>
          if listed_as(part) is some(spelling) {
            <small class="source">"from " <i lang="nb">{spelling}</i></small>
          }
        </li>
      }
    </ol>
  </figure>
}

fn sense(compound: Compound) -> Text {
  if not compound.has_unknown_parts() { return compound.meaning }
  if compound.stem_count() == 0 { "isn’t in the word list" } else { "{compound.meaning} (a guess)" }
}

fn class_of(part: Part) -> Literal {
  match part.role {
    :stem(_) => "stem"
    :link | :hyphen => "joint"
    :ending(_) => "ending"
    :unknown => "unknown"
  }
}

fn gloss(part: Part) -> Text {
  match part.role {
    :stem(entry) | :ending(entry) => entry.meaning
    :link => "link"
    :hyphen => "hyphen"
    :unknown => "unknown"
  }
}

// A stem's own spelling, where the word has changed it, as trykkammer has changed trykk.
fn listed_as(part: Part) -> Text? {
  if part.role is :stem(entry) and fold(entry.spelling) != fold(part.text) {
    entry.spelling
  } else {
    none
  }
}
