// Turns an e-mail or a text file into a message. Bytes that can't be decoded are kept as they are:
// if they were replaced, a changed currency sign could match the one that it was changed from.
import extra/mime
import ./flowed
import ./senders
import ./thread { Message }

const encoding_note = "the text's encoding is damaged or unknown"

type DamagedUtf16 {}

pub fn from_text(name: Str, file: [u8]) -> Message {
  var notes = List<Text>()
  decoded = from_utf16(file) catch DamagedUtf16(_) {
    notes.push(encoding_note)
    none
  }

  text = if decoded is some(utf8) { utf8.bytes } else { file }
  body = text.strip_prefix("\u{feff}") else text
  Message { author: name, heading: name, notes, body: with_plain_spacing(body) }
}

// The text after a UTF-16 byte order mark, or none if the file doesn't begin with one.
fn from_utf16(file: [u8]) -> Text? {
  is_big_endian = file is [0xfe, 0xff, ..]
  if not is_big_endian and file is not [0xff, 0xfe, ..] { return none }
  if file.size % 2 != 0 { fail DamagedUtf16 {} }
  units = List.filled_by(file.size / 2, i => if is_big_endian {
    file.load_be16(2 * i)
  } else {
    file.load_le16(2 * i)
  })

  // An unpaired surrogate is replaced, so it doesn't convert back.
  text = Text.from_utf16(units[1..])
  if text.to_utf16() != units[1..] { fail DamagedUtf16 {} }
  text
}

pub fn from_email(email: [u8]) -> Message {
  (root, problems) = mime.parse(email, mime.Limits {})
  var notes = problems.map(problem => "text may be missing: {problem}")
  var version = read_version(root)
  if version.has_blank_part { version = read_version(without_blank_versions(root)) }
  notes.extend(version.notes)
  for file in root.attachments() {
    notes.push("attachment: {file.headers.file_name() else file.headers.content_type()}")
  }

  sender = senders.of(root.headers)
  if sender.note is some(note) { notes.push(note) }
  date_and_subject = ["date", "subject"].filter_map(name => root.headers.get_text(name))
  Message {
    author: sender.name,
    heading: ([sender.name] + date_and_subject).join(" | "),
    notes,
    body: take version.body,
  }
}

// An e-mail may have its text in several versions.
data Version { body: List<u8>, notes: List<Text>, has_blank_part: Bool }

fn read_version(root: mime.Part) -> Version {
  var body = List<u8>(), notes = List<Text>(), has_blank_part = false
  for part in root.body_parts("text/plain") {
    if is_html(part) {
      notes.push("HTML is shown as it is, and its quotations aren't checked")
    }

    text = part.text_strict().into_bytes() catch _ {
      notes.push(encoding_note)
      part.decoded_body_lossy()
    }

    if text.utf8() is some(decoded) and decoded.is_blank() { has_blank_part = true }
    if not body.is_empty() { body.push('\n') }
    body.append(unflowed(part.headers, with_plain_spacing(text)))
  }

  Version { body, notes, has_blank_part }
}

// Wherever the version that would be shown is blank, this leaves only the one that replaces it.
fn without_blank_versions(take part: mime.Part) -> mime.Part {
  if part.headers.content_type() == "multipart/alternative"
      and not has_words(part.body_parts("text/plain")) {
    part.parts.reverse()
    if part.parts.find_max_by(version => worth(version)) is some(best) {
      part.parts = [part.parts.remove(best)]
    }
  }

  for inner in take replace(edit part.parts, []) { part.parts.push(without_blank_versions(inner)) }
  part
}

// Whether a version has any words, and whether it has HTML.
fn worth(version: mime.Part) -> (Bool, Bool) {
  parts = version.body_parts("text/html")
  (
    has_words(parts) or has_words(version.body_parts("text/plain")),
    parts.any(part => is_html(part)),
  )
}

fn has_words(parts: [mime.Part]) -> Bool { parts.any(part => not part.text_lossy().is_blank()) }

fn is_html(part: mime.Part) -> Bool { part.headers.content_type() == "text/html" }

fn unflowed(headers: mime.Headers, take text: List<u8>) -> List<u8> {
  if not has_parameter(headers, "format", "flowed") { return text }
  flowed.as_plain(text, deletes_spaces: has_parameter(headers, "delsp", "yes"))
}

fn has_parameter(headers: mime.Headers, name: Str, value: Str) -> Bool {
  headers.param_lossy("content-type", name) is some(given) and given.equals_no_case_ascii(value)
}

// Ends each line with LF. Mail programs also swap spaces and no-break spaces as they rewrap.
fn with_plain_spacing(text: [u8]) -> List<u8> {
  spaced = text.replace("\u{a0}", " ")
  if not spaced.has('\r') { return spaced }

  // A file that was converted twice has CR CR LF.
  spaced.replace("\r\r\n", "\n").replace("\r\n", "\n").replace("\r", "\n")
}
