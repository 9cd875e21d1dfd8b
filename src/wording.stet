// How a request is split into words, and how a command's words become its wording.
//
// The wording is kept in the command's receipt. A command with the same number is only a repeat if
// it has the same wording, and LAST and `busy` show it. It's the words as they were sent, joined
// by single spaces. So a repeat may space its words differently, but not spell a plate or a time
// differently. Receipts outlast an upgrade, so a change here could turn a handheld's repeat into
// `number_reused`.
import ./protocol { max_request_size }

// Words are split at white space, except that all that follows a DONE's lane is one word. That's
// the holder's name, whose own spaces tell one handheld from another.
pub fn words_of(body: [u8]) -> List<[u8]> {
  (verb, rest) = cut_word(body)
  (lane, holder) = cut_word(rest)
  if verb == "DONE" and not holder.is_empty() { [verb, lane, holder] } else { body.words().list() }
}

// A byte that isn't UTF-8 turns into three, so the wording is cut to the size of a request. That
// lets a DONE's receipt fit in the disk's reserve, and never shortens a request that's UTF-8.
pub fn wording_of(words: [[u8]]) -> Text {
  words.join(" ").utf8_lossy().first_bytes(max_request_size)
}

// A holder's name may have line ends, which in LAST would pass for the start of the reply. `busy`
// doesn't need this, since it only shows a command that opened a job, and a DONE opens none.
pub fn on_one_line(wording: Str) -> Text { wording.replace("\r", " ").replace("\n", " ") }

// Returns the first word and the rest, each without the white space at its ends.
pub fn cut_word(bytes: [u8]) -> ([u8], [u8]) {
  trimmed = bytes.trim()
  end = trimmed.find_where(byte => byte.is_space()) else trimmed.size
  (trimmed[..end], trimmed[end..].trim())
}
