// Splits plain text into pages, one at a time, since the pages can be far larger than the text.
import ./rows { form_feed, Layout, Row, wording, wording_of_row }

pub type RowCount = Size where it >= 1

pub data Page { rows: List<Row> }

pub spec fn wording_of_rows(laid_out: [Row]) -> [u8] {
  laid_out.flat_map(row => wording_of_row(row))
}

// The page as a printer gets it, with a line feed after each row.
pub fn Page.bytes(self) -> List<u8> {
  claim result == @rows.flat_map(row => row.printed + ['\n'])

  var bytes = List<u8>()
  for row in @rows {
    bytes.extend(row.printed)
    bytes.push('\n')
  }

  bytes
}

// `rest` is the text that isn't on a page yet, and `start` is how far along its line that begins.
pub type Pages {
  pub readonly rest: [u8],
  start: Size = 0,
  layout: Layout,
  pub readonly rows_per_page: RowCount,
}

pub fn Pages.new(text: [u8], layout: Layout, rows_per_page: RowCount) -> Pages {
  claim result.rest == text and result.rows_per_page == rows_per_page

  Pages { rest: text, layout, rows_per_page }
}

pub Pages is Iterator {
  fn next(edit self) -> Page? {
    // **Rule 4.** The page and the text that's left read exactly as the text did before.
    claim if result is some(page) {
      wording_of_rows(page.rows) + wording(@rest) == wording(old @rest)
    }

    // The pages end when the text does, and not before.
    claim (result is none) == (old @rest.size == 0)
    claim result is none or @rest.size < old @rest.size

    // No row runs off the bottom of the sheet.
    claim if result is some(page) {
      page.rows.size <= old @rows_per_page
        and every row in page.rows { not row.printed.has('\n') and not row.printed.has(form_feed) }
    }

    claim @rows_per_page == old @rows_per_page

    text = @rest
    if text.is_empty() { return none }

    var laid_out = List<Row>(), at: Size = 0
    while at < text.size and text[at] != form_feed and laid_out.size < @rows_per_page {
      invariant at <= text.size and wording_of_rows(laid_out) == wording(text[..at])

      (row, size) = rows.first_row(text[at..], @layout, @start)
      @start = row.next_start
      laid_out.push(row)
      at += size
    }

    // A form feed after a full page ends that page, and doesn't make a blank one.
    if at < text.size and text[at] == form_feed { at += 1 }
    @rest = text[at..]
    Page { rows: laid_out }
  }
}
