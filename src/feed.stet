// What a printer is fed, with a record of it for the proofs.
import ./languages { Language }
import ./pages { Page, wording_of_rows }

// A cover and a page are each one sheet of plain text. A file is in a printer's own language, and
// is left as it came.
pub type Part = cover(Text) | page(heading: List<u8>, body: Page) | file(Language, [u8])

// What a part has of the user's own files. Covers and headings are the spool's.
pub spec fn text_of(part: Part) -> [u8] {
  match part {
    :cover(_) => []
    :page(_, body) => wording_of_rows(body.rows)
    :file(_, bytes) => bytes
  }
}

pub spec fn language_of(part: Part) -> Language {
  if part is :file(language, _) { language } else { :text }
}

// Only `Feed.put` can make one of these, so no part reaches a printer without being in the record.
pub type Fed { pub readonly part: Part }

// `text` is the text of every part so far, in order.
pub type Feed { pub readonly text: ProofOnly<List<u8>> = proof_only([]) }

pub fn Feed.new() -> Feed { Feed {} }

pub fn Feed.put<E>(edit self, take part: Part, emit: fn(Fed) fails E) fails E {
  claim if succeeds { @text == old @text + text_of(part) }

  @text = proof_only(@text + text_of(part))
  emit(Fed { part })
}
