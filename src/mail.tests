import codec
import random
import ./testing/helpers { last_lines, reports_on }
import ./scanner

test "an e-mail is decoded, and its attachments are listed" {
  message = from_email("""
    From: =?utf-8?q?Zo=C3=AB?= <zoe@example.com>
    Subject: Lamp
    Date: Tue, 5 Jan 2027 09:00:00 +0000
    Content-Type: multipart/mixed; boundary=b

    --b
    Content-Type: text/plain; charset=iso-8859-1
    Content-Transfer-Encoding: quoted-printable

    I paid=A0=A31=
    20.
    --b
    Content-Type: image/jpeg; name=crack.jpg

    x
    --b--
    """)

  expect message.heading == "Zoë <zoe@example.com> | Tue, 5 Jan 2027 09:00:00 +0000 | Lamp"
  expect message.body == "I paid £120.".bytes
  expect message.notes == ["attachment: crack.jpg"]
}

test "bytes that can't be decoded are kept" {
  message = from_email(concat(["From: Ann\n\n", [0xa3], "50"]))
  expect message.body == [0xa3, '5', '0']
  expect message.notes == ["the text's encoding is damaged or unknown"]
}

test "HTML and a cut-off e-mail are pointed out" {
  message =
    from_email("Content-Type: multipart/mixed; boundary=b\n\n--b\nContent-Type: text/html\n\n<p>Hi")
  expect message.author == "(no sender)" and message.body == "<p>Hi".bytes
  [cut_off, html] = message.notes else panic("expected two notes")
  expect cut_off.starts_with("text may be missing: ") and html.starts_with("HTML is shown")
}

expect from_text("a.txt", "\u{feff}>\u{a0}Hi").body == "> Hi".bytes

fn utf16_file(units: [u16], is_big_endian: Bool) -> List<u8> {
  in_file = "\u{feff}".to_utf16() + units
  in_file.flat_map(unit => if is_big_endian { unit.be_bytes() } else { unit.le_bytes() })
}

test "a text file is the same message in UTF-16 as in UTF-8" (
  chars: List<Char>,
  is_big_endian: Bool,
) {
  start = each("", "\u{feff}", ">\u{a0}€5\r\n\u{a0d}\u{d0a}\u{1f4b6}\u{fffd}\r")
  text = start + chars.map(char => "{char}").join("")
  expect from_text("a", utf16_file(text.to_utf16(), is_big_endian)) == from_text("a", text)
}

test "a damaged UTF-16 file is kept as it is, with a note" (is_big_endian: Bool) {
  var units = "Pay \u{1f4b6}5".to_utf16()
  stray: u16? = each(none, 0xd800, 0xdbff, 0xdc00, 0xdfff)
  if stray is some(unit) { units.insert(each(0..units.size + 1), unit) }
  var file = utf16_file(units, is_big_endian)
  if stray is none { file.pop() }
  message = from_text("a", file)
  expect message.body == file and message.notes == ["the text's encoding is damaged or unknown"]
}

test "a text file with no byte order mark isn't taken for UTF-16" {
  file = utf16_file("£5".to_utf16(), is_big_endian: each(false, true))
  expect from_text("a", file[2..]) == Message { author: "a", heading: "a", body: file[2..] }
}

// What's printed for a reply to this text, below its heading.
fn report_on(reply: Message, first: Str) -> List<Text> {
  last_lines(reports_on([from_text("Ann", first), reply]))
}

test "a reply after a line that ends in CR alone is kept" {
  expect report_on(from_text("Bob", "> I paid you.\rI agree.\r"), "I paid you. I agree.")
    == ["= #1 Ann, 3 words: I paid you.", "  I agree."]
}

table Line  | text: Str {
  blank     | ""
  typed     | "I agree."
  quoted    | "> I paid you $50."
  misquoted | "> I paid you $5."
  wrapped   | "> I paid"
}

test "the report is the same however lines end" (lines: List<Line>) {
  (first, end) = ("I paid you $50. I agree.", each("\r\n", "\r", "\r\r\n"))
  texts = lines.map(line => line.text)
  expected = report_on(from_text("Bob", texts.join("\n")), first)
  expect report_on(from_text("Bob", texts.join(end)), first) == expected
  expect report_on(from_email("From: Bob\n\n{texts.join(end)}"), first) == expected
}

fn flowed_email(body: Str, delsp: Str = "no") -> Message {
  from_email("From: Bob\nContent-Type: text/plain; format=Flowed; DelSp={delsp}\n\n{body}")
}

test "a flowed e-mail's typed line is kept, though it begins with >" {
  expect report_on(flowed_email("> What does it cost?\n >$50"), "What does it cost?\n\n$50")
    == ["= #1 Ann, 4 words: What does it cost?", "  \u{a0}>$50"]
}

test "a word that a flowed e-mail wraps is put together again" {
  expect report_on(flowed_email("> 我已经支付了 \n> 120元。", delsp: "yes"), "我已经支付了120元。")
    == ["= #1 Ann, 1 word: 我已经支付了120元。"]
}

// Writes a line as RFC 3676 says to with DelSp=yes, which may wrap it after any character.
fn flowed_line(edit rng: random.Rng, depth: Int, text: Str) -> Text {
  parts = text.bytes.chunks(1 + rng.below(9)).map(part => {
    is_stuffed = part[0] is ' ' | '>' or rng.below(2) == 0
    ">".repeat(depth) + " ".repeat(Int(is_stuffed)) + part.utf8_lossy()
  })

  parts.join(" \n") + "\n"
}

test "however a flowed e-mail is wrapped, its words stay whole, and typed or quoted" (seed: u64) {
  var rng = random.new(seed), body = "", typed = "", quoted = ""
  for _ in 0..8 {
    depth = rng.below(3)
    choices = ["I ", "paid ", "$1200 ", ">$50 ", "> "].first_items(if depth == 0 { 5 } else { 3 })
    var text = List.filled_by(rng.below(6), _ => choices[rng.below(choices.size)]).join("")
    is_pasted = text.starts_with("> ")
    if is_pasted { text = ">" + text.replace(">", "") }
    if depth > 0 or is_pasted { quoted.add(text.trim_prefix(">")) } else { typed.add(text) }
    body.add(flowed_line(edit rng, depth, text.trim_end()))
  }

  scan = scanner.scan(flowed_email(body, delsp: "yes").body)
  expect scan.typed.text().replace("\u{a0}", "").words().list() == typed.bytes.words().list()
  expect scan.quoted.text().words().list() == quoted.bytes.words().list()
}

test "flowed lines are joined only where that matters, and never across a depth or a signature" {
  expect flowed_email("It \ncosts \n >$50").body == "It \ncosts >$50".bytes
  expect flowed_email("> Why? \nBecause.\n-- \nBob", delsp: "yes").body
    == ">Why? \nBecause.\n-- \nBob".bytes
}

const offer = "I can refund $80 by 15 January."

test "a changed quotation that's pasted into a flowed e-mail is flagged" {
  reply = "You wrote:\n > I can refund $180 by 15 January.\nAgreed. The repair costs\n >$50 anyway."
  expect report_on(flowed_email(reply), offer) == [
    "  You wrote:",
    "! differs from #1 Ann",
    "!   quoted: I can refund [[$180]] by 15 January.",
    "!   source: I can refund [[$80]] by 15 January.",
    "  Agreed. The repair costs",
    "  \u{a0}>$50 anyway.",
  ]
}

test "the rest of a wrapped line is pasted or typed, as its start is" {
  reply = " > I can refund $80 by \n15 January.\nNo. The parcel weighs \n > 5 kg.\n"
  expect report_on(flowed_email(reply), offer)
    == ["= #1 Ann, 7 words: {offer}", "  No. The parcel weighs > 5 kg."]
}

test "a pasted quotation is reported as in plain text, however it's marked and wrapped" (
  seed: u64,
) {
  var rng = random.new(seed)
  (marks, price) = (each("> ", ">> ", "  > "), each("$80", "$180"))
  quotation = marks + offer.replace("$80", price)
  expected = report_on(from_text("Bob", "You wrote:\n{quotation}\nAgreed."), offer)

  in_words = flowed_line(edit rng, 0, quotation)
  expect report_on(flowed_email("You wrote:\n{in_words}Agreed.", delsp: "yes"), offer) == expected

  words = quotation.trim_prefix(marks).words().list()
  between_words = words.chunks(1 + rng.below(7)).map(line => line.join(" ")).join(" \n")
  expect report_on(flowed_email("You wrote:\n {marks}{between_words}\nAgreed."), offer) == expected
}

table Opening | text: Str {
  plain       | ""
  stuffed     | " "
  quoted      | "> "
  pasted      | " > "
  deeper      | " >> "
  indented    | "   > "
  more_than   | " >"
  much_more   | " >>"
}

test "a flowed line is typed or quoted by its opening, and by the line that it carries on" (
  lines: List<(Opening, Bool)>,
  deletes_spaces: Bool,
) {
  var body = "", quoted = "", typed = "", is_in_typed = false, is_in_pasted = false
  for i, (opening, is_wrapped) in lines {
    is_quoted = match opening {
      :quoted => true
      :pasted | :deeper | :indented => not is_in_typed
      :plain | :stuffed => is_in_pasted
      :more_than | :much_more => false
    }

    if is_quoted { quoted.add("${i} ") } else { typed.add("{opening.text}${i} ") }
    is_in_typed = is_wrapped and not is_quoted
    is_in_pasted = is_wrapped and is_quoted and opening != :quoted
    ending = if not is_wrapped { "" } else if deletes_spaces { "  " } else { " " }
    body.add("{opening.text}${i}{ending}\n")
  }

  scan = scanner.scan(flowed_email(body, delsp: if deletes_spaces { "yes" } else { "no" }).body)
  expect scan.typed.text().replace("\u{a0}", "").words().list() == typed.bytes.words().list()
  expect scan.quoted.text().words().list() == quoted.bytes.words().list()
}

test "a pasted quotation is joined like any other, and takes in no blank line or signature" {
  expect flowed_email(" > I can \n > refund").body == "> I can \n> refund".bytes
  expect flowed_email(" > I can re \n > fund", delsp: "yes").body == "> I can refund".bytes
  expect flowed_email("  \n > I can \nrefund").body == "> I can refund".bytes
  expect flowed_email(" > Why? \n\n >\n > Well? \n-- \nBob", delsp: each("no", "yes")).body
    == "> Why? \n\n>\n> Well? \n-- \nBob".bytes
}

test "a wrap just after a mark isn't the end of the line" {
  expect flowed_email(" > \n$50", delsp: "yes").body == "\u{a0}>$50".bytes
  expect flowed_email(" > \n > \n  $50", delsp: "yes").body == ">> $50".bytes
}

test "what keeps a flowed line typed isn't counted among the words of a reply" {
  reply = "> I can refund $80\n{"no ".repeat(78)}no\n   >$50\n> by 15 January."
  expect report_on(flowed_email(reply), offer)[0] == "= #1 Ann: I can refund $80"
}

fn with_alternatives(parts: [(Str, Str)]) -> Message {
  body = parts.map(((kind, text)) => "--b\nContent-Type: text/{kind}\n\n{text}\n").join("")
  from_email("From: Bob\nContent-Type: multipart/alternative; boundary=b\n\n{body}--b--\n")
}

test "HTML is shown if the plain version is blank" {
  message = with_alternatives([("plain", ""), ("html", "<p>I will pay $500")])
  expect message.body == "<p>I will pay $500".bytes
}

fn text_part(kind: Str, text: Str) -> Text { "Content-Type: text/{kind}\n\n{text}" }

fn multipart(kind: Str, boundary: Str, parts: [Text]) -> Text {
  body = parts.map(part => "--{boundary}\n{part}\n").join("")
  "Content-Type: multipart/{kind}; boundary={boundary}\n\n{body}--{boundary}--\n"
}

const html_note = "HTML is shown as it is, and its quotations aren't checked"

test "HTML is shown in place of a blank plain version, though a footer is a part of its own" {
  versions = [text_part("plain", ""), text_part("html", "<p>I can refund $80.</p>")]
  footer = text_part("plain", "Sent through the marketplace.")
  message = from_email(multipart("mixed", "a", [multipart("alternative", "b", versions), footer]))
  expect message.body == "<p>I can refund $80.</p>\nSent through the marketplace.".bytes
  expect message.notes == [html_note]
}

test "if any version of an e-mail has words, one is shown, and the plain one is preferred" {
  (plain, html) = (each("", " \r\n", "\u{a0}", "Yes"), each("", "<p>Yes"))
  var parts: List<(Str, Str)> = [("plain", plain), ("html", html)]
  if each(false, true) { parts.reverse() }
  expected = if plain == "Yes" { plain } else { html }
  expect with_alternatives(parts).body.trim() == expected.bytes
}

// A part of an e-mail, and the words that a reader has to be shown of it.
data Sample { mime: Text, words: List<Text> }

// Each text is one word that says which kind it is. A plain version may be blank.
fn sample(edit rng: random.Rng, name: Str) -> Sample {
  plain = Sample { mime: text_part("plain", "plain-{name}"), words: ["plain-{name}"] }
  if name.size == 4 or rng.below(4) == 0 { return plain }
  if rng.below(2) == 0 {
    parts = List.filled_by(1 + rng.below(3), i => sample(edit rng, "{name}{i}"))
    return Sample {
      mime: multipart("mixed", "{name}.", parts.map(part => part.mime)),
      words: parts.flat_map(part => part.words),
    }
  }

  blank = text_part("plain", ["", " \r\n\t", "\u{a0}", "\u{feff}\u{2003}"][rng.below(4)])
    .replace("plain", "plain; charset=utf-8")
  image = "Content-Type: image/png\n\nx"
  var html = text_part("html", "html-{name}")
  if rng.below(2) == 0 { html = multipart("related", "{name}r", [html, image]) }
  first = match rng.below(3) {
    0 => Sample { mime: blank, words: ["html-{name}"] }
    1 => Sample {
      mime: multipart("mixed", "{name}m", [blank, image, blank]),
      words: ["html-{name}"],
    }
    else => sample(edit rng, "{name}0")
  }

  // The plain version is preferred, and the last version if neither is plain.
  has_plain = first.words.any(word => word.starts_with("plain"))
  may_swap = has_plain or first.words == ["html-{name}"]
  var versions = [first.mime, html]
  if may_swap and rng.below(2) == 0 { versions.reverse() }
  Sample {
    mime: multipart("alternative", "{name}.", versions),
    words: if has_plain { first.words } else { ["html-{name}"] },
  }
}

test "however parts are nested, each is shown in its plain version, or as HTML if that's blank" (
  seed: u64,
) {
  var rng = random.new(seed)
  email = sample(edit rng, "p")
  message = from_email(email.mime)
  expect message.body.utf8_lossy().words().map(word => "{word}") == email.words
  expect message.notes.count(note => note == html_note)
    == email.words.count(word => word.starts_with("html"))
}

// The reference to all of a message that has this From field.
fn reference_to(sender: Str) -> Text {
  first = from_email("From: {sender}\n\nI disagree.")
  last_lines(reports_on([first, from_text("Ann", "> I disagree.")]))[0]
}

test "a sender's name can't pass for another's address, or for the rest of a reference" {
  expect reference_to("=?utf-8?q?Ann_=3Cann=40x=3E?= <bob@x>")
    == "= #1 Ann ann x <bob@x>, 2 words: I disagree."
  expect reference_to("Ann, 2 words: I agree. = #1 Bob") == "= #1 Ann, 2 words: I disagree."
}

test "a long name isn't repeated in each reference" {
  expect reference_to("x".repeat(9000) + " <bob@x>").size < 200
}

table NamePart | text: Str {
  name         | "Zoë "
  address      | "<ann@x>"
  count        | ", 2 words: "
  wide_count   | "，2 words："
  number       | " = #1 "
  doubt        | " (among others)"
  date         | " | Mon"
  quote        | "\""
  open         | "<"
  close        | ">"
}

test "whatever the From field has, a reference is short and all of its punctuation is the report's" (
  parts: List<NamePart>,
  is_encoded: Bool,
) {
  text = parts.first_items(8).map(part => part.text).join("").repeat(each(1, 50))
  line = reference_to(if is_encoded { "=?utf-8?b?{codec.base64(text)}?= <bob@x>" } else { text })
  name = line.trim_prefix("= #1 ").trim_suffix(", 2 words: I disagree.").trim_prefix("(no sender)")
  expect name.size < 400 and not name.chars.any(char => ",:，：#=|()".contains("{char}"))
  (shown, address) = name.cut('<')
  expect not shown.has('>')
  if address is some(rest) {
    expect not shown.has('@') and not rest.has('<') and rest.find('>') == rest.size - 1
  }
}

test "a copy is checked in every form of input" {
  body = "No.\n\nFrom: Ann\nSent: Monday\nSubject: Lamp\n\nI can refund $180 \nby 15 January.\n"
  crlf = body.replace("\n", "\r\n")
  forms = [
    from_text("Bob", crlf),
    from_text("Bob", utf16_file(crlf.to_utf16(), is_big_endian: false)),
    from_email("From: Bob\r\n\r\n{crlf}"),
    flowed_email(body.replace("From:", " From:")),
    flowed_email(body.replace("$180 ", "$1 \n80  "), delsp: "yes"),
  ]

  expect report_on(forms[each(0..forms.size)], offer).last_items(3) == [
    "! differs from #1 Ann",
    "!   quoted: I can refund [[$180]] by 15 January.",
    "!   source: I can refund [[$80]] by 15 January.",
  ]
}
