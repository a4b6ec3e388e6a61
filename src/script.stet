// The lines in which a coach writes changes. Cards are printed in the same form.
//
//     add hansen-2023
//     summary: Warming is speeding up
//     citation: Hansen et al., 2023
//     > The passage, on as many
//     > lines as it needs.
//
//     delete lomborg-2001
//     publish
import unicode
import ./cards { Card, Change, Id }

// A change, and the line that it starts on.
pub data Step { line_number: Int, change: Change }

pub table Problem   | message: Str {
  not_utf8          | "the line isn't UTF-8"
  control_character | "the line has a control character"
  unknown_line      | "expected add ID, replace ID, delete ID, publish, summary:, citation: or >"
  unclear_comment   | "start a passage's line with '> ', or a comment in a card with '# '"
  bad_id            | "an id is made of a-z, A-Z, 0-9, '.', '_' and '-', and can't start with '-'"
  outside_card      | "this line has to follow an add or a replace"
  repeated_part     | "the card already has this line"
  no_summary        | "the card has no summary"
  no_citation       | "the card has no citation"
  no_passage        | "the card has no passage"
  never_published   | "no publish follows this change, so it and any after it were dropped"
}

pub data Mistake { line_number: Int, problem: Problem }

// A card whose lines are still being read.
data Draft {
  line_number: Int,
  is_replacement: Bool,
  id: Id,
  summary: Text? = none,
  citation: Text? = none,
  passage_lines: List<Text> = [],
}

// Holds changes until a `publish` line asks for them. They exist nowhere else until then.
pub type Reader { line_number: Int = 0, draft: Draft? = none, unpublished: List<Step> = [] }

pub fn Reader.new() -> Reader { Reader {} }

// Reads the next line. If it's `publish`, this returns every change since the last one.
pub fn Reader.read_line(edit self, bytes: [u8]) -> List<Step>? fails Mistake {
  // Only a whole `publish` line hands changes over, and none of them is kept for the next.
  claim if succeeds { (result is not none) == (bytes.utf8()?.trim() == "publish") }
  claim if succeeds and result is not none { @unpublished.is_empty() and @draft is none }

  @line_number += 1
  line = (bytes.utf8() else fail @mistake(:not_utf8)).trim()
  if has_control_character(line) { fail @mistake(:control_character) }
  if @draft is not none and is_hash_and_word(line) { fail @mistake(:unclear_comment) }
  if line.is_empty() or line.starts_with("#") { return none }

  if line == "publish" {
    @finish_card()
    return replace(edit @unpublished, [])
  }

  if not @read_card_line(line) { @read_change_line(line) }
  none
}

// Call this at the end of the input. The input may have been cut short, so changes that no
// `publish` follows are a mistake.
pub fn Reader.finish(self) fails Mistake {
  if (@unpublished.first()?.line_number else @draft?.line_number) is some(line_number) {
    fail Mistake { line_number, problem: :never_published }
  }
}

// Returns false if the line doesn't belong to a card.
fn Reader.read_card_line(edit self, line: Str) -> Bool fails Mistake {
  if not ["summary:", "citation:", ">"].any(label => line.starts_with(label)) { return false }

  repeated = @mistake(:repeated_part)
  edit draft = @draft else fail @mistake(:outside_card)
  if line.strip_prefix("summary:") is some(text) {
    if draft.summary is not none { fail repeated }
    draft.summary = text.trim()
  } else if line.strip_prefix("citation:") is some(text) {
    if draft.citation is not none { fail repeated }
    draft.citation = text.trim()
  } else {
    draft.passage_lines.push(line.trim_prefix(">").trim_prefix(" "))
  }

  true
}

fn Reader.read_change_line(edit self, line: Str) fails Mistake {
  (verb, some(name)) = line.cut(' ') else fail @mistake(:unknown_line)
  if verb is not "add" | "replace" | "delete" { fail @mistake(:unknown_line) }

  @finish_card()
  id = Id.of(name.trim()) else fail @mistake(:bad_id)
  if verb == "delete" {
    @unpublished.push(Step { line_number: @line_number, change: :delete(id) })
  } else {
    @draft = Draft { line_number: @line_number, is_replacement: verb == "replace", id }
  }
}

fn Reader.finish_card(edit self) fails Mistake {
  draft = @draft.take() else return
  card = Card {
    id: draft.id,
    summary: draft.required(draft.summary, :no_summary),
    citation: draft.required(draft.citation, :no_citation),
    passage: draft.required(draft.passage_lines.join("\n"), :no_passage),
  }

  change: Change = if draft.is_replacement { :replace(card) } else { :add(card) }
  @unpublished.push(Step { line_number: draft.line_number, change })
}

fn Draft.required(self, take part: Text?, problem: Problem) -> Text fails Mistake {
  if take part is some(text) and not text.is_blank() { return text }
  fail Mistake { line_number: @line_number, problem }
}

fn Reader.mistake(self, problem: Problem) -> Mistake {
  Mistake { line_number: @line_number, problem }
}

// Cards are other people's text, and are printed as they are, so they mustn't drive the terminal.
fn has_control_character(line: Str) -> Bool {
  line.chars.any(char => char is not '\t' | ' '..='~' and unicode.category(char) is :control)
}

// A line such as "#1 cause of war" may be a passage's that has lost its `>`.
fn is_hash_and_word(line: Str) -> Bool {
  rest = line.strip_prefix("#") else return false
  (char, _) = rest.bytes.decode_char(0) else return false
  unicode.is_letter(char) or unicode.is_digit(char)
}

// The lines that follow a card's `add` or `replace`.
pub fn card_lines(card: Card) -> Text {
  var lines = "summary: {card.summary}\ncitation: {card.citation}\n"
  for line in card.passage.split('\n') {
    lines.add(if line.is_empty() { ">\n" } else { "> {line}\n" })
  }

  lines
}
