// Reads the register: who owns each plot, in what parts, and at what rate its land is paid.
import csv
import ./figures

pub type SignedRate = Decimal(4)
pub type Rate = SignedRate where it >= 0
pub type Parts = Int where it >= 1
pub data Share { owner: Text, parts: Parts }

// The shares are in the order of their lines, which settles ties when an amount is divided.
pub data Holding { rate: Rate, shares: List<Share>, first_line: Int } where shares.size >= 1

// The holdings, by plot number.
pub type Register = Map<Int, Holding>

pub data BadLine { line: Int, reason: Text }

const heading = "plot,owner,parts,rate"
const byte_order_mark = "\u{feff}"

pub fn parse(contents: [u8]) -> Register {
  var register = Map<Int, Holding>(), listed = Set<(Int, Text)>(), has_heading = false
  for (line, row) in split_rows(contents.strip_prefix(byte_order_mark) else contents) {
    fields = split_fields(line, row)
    if fields.all(field => field.is_empty()) { continue }
    if not has_heading {
      if fields.size != 4 or fields.join(",") != heading { fail no_heading(line) }
      has_heading = true
      continue
    }

    (plot, share, rate) = parse_entry(line, fields)
    if not listed.add((plot, share.owner)) {
      fail BadLine { line, reason: "{share.owner} is listed twice for plot {plot}" }
    }

    if edit register.get(plot) is some(holding) {
      if holding.rate != rate {
        fail BadLine { line, reason: "plot {plot} already has a different rate, {holding.rate}" }
      }

      holding.shares.push(share)
    } else {
      register[plot] = Holding { rate, shares: [share], first_line: line }
    }
  }

  if not has_heading { fail no_heading(1) }
  register
}

fn no_heading(line: Int) -> BadLine { BadLine { line, reason: "the heading must be {heading}" } }

// Returns each row with the number of its first line. csv's reader can't do this part, since it
// doesn't take a CR for a line end in a file that also has the other kinds.
fn split_rows(text: [u8]) -> List<(Int, [u8])> {
  var rows = List<(Int, [u8])>(), start = 0, first_line = 1, line = 1, is_quoted = false
  for at, byte in text {
    if byte == '"' { is_quoted = not is_quoted }
    ends_line = byte == '\n' or (byte == '\r' and text.get(at + 1) != '\n')
    if not ends_line { continue }
    line += 1
    if is_quoted { continue }
    row = text[start..at]
    rows.push((first_line, row.strip_suffix("\r") else row))
    start = at + 1
    first_line = line
  }

  rows.push((first_line, text[start..]))
  rows
}

fn split_fields(line: Int, row: [u8]) -> List<Text> {
  text = row.utf8() else fail BadLine { line, reason: "it isn't UTF-8, so save it as CSV UTF-8" }
  strict = csv.repair(text, ',', csv.Leniency { trim_around_quotes: true })
  rows = csv.rows(strict, ',') catch e { fail BadLine { line, reason: "{e.kind.message()}" } }
  if rows.is_empty() { return [] }
  [fields] = rows else panic("a row's line ends are all inside quotes")
  fields.map(field => Text(field.trim_chars(" ")))
}

fn parse_entry(line: Int, fields: [Text]) -> (Int, Share, Rate) {
  [plot_text, owner, parts_text, rate_text] = fields
    else fail BadLine { line, reason: "it has {fields.size.with_noun("field", "fields")}, not 4" }
  plot = plot_text.to_int()
    else fail BadLine { line, reason: "the plot isn't a whole number that fits in 64 bits" }
  if owner.is_empty() { fail BadLine { line, reason: "the owner is empty" } }
  parts = parse_parts(parts_text)
    else fail BadLine { line, reason: "parts must be a whole number from 1 to {Int.max_value()}" }
  rate = parse_rate(rate_text) else fail BadLine {
    line,
    reason: "the rate must be from 0 to {Rate.units(Int.max_value())}, with at most four decimal places",
  }

  (plot, Share { owner, parts }, rate)
}

fn parse_parts(text: Str) -> Parts? { Parts.of(try text.to_int()) }

fn parse_rate(text: Str) -> Rate? { Rate.of(try figures.parse<SignedRate>(text)) }
