// What a card's choices are saved under.

// `owner` is a table's server or a scraped histogram's origin, and `number` counts the owner's
// earlier cards. The edges are part of it, so that a choice isn't applied to different data.
pub data CardId { is_scraped: Bool, owner: Text, number: Int, edges: Text }

fn prefix(is_scraped: Bool) -> Str {
  if is_scraped { "#scrape " } else { "#table " }
}

pub fn CardId.text(self) -> Text { "{prefix(@is_scraped)}{@owner}/{@number}/{@edges}" }

// It's none for the title that an earlier version saved them under.
pub fn CardId.read(text: Str) -> CardId? {
  is_scraped = text.starts_with(prefix(true))
  (rest, edges) = (try text.strip_prefix(prefix(is_scraped))).cut_last('/')
  (owner, number) = rest.cut_last('/')
  CardId { is_scraped, owner, number: try (try number).to_int(), edges: try edges }
}
