// The rules on ids: which spellings count as one, and which ids a file of records may have.

// Sets aside the case of A to Z, and one leading prefix if anything follows it.
pub fn key(id: Str) -> Text {
  spec folded = id.lower_ascii()
  claim if has_prefix(folded, "https://doi.org/") {
    folded == "https://doi.org/" + result
  } else if has_prefix(folded, "doi:") {
    folded == "doi:" + result
  } else {
    folded == result
  }

  lower = id.lower_ascii()
  rest = lower.strip_prefix("https://doi.org/") else lower.strip_prefix("doi:") else ""
  if rest.is_empty() { lower } else { rest }
}

spec fn has_prefix(id: [u8], prefix: [u8]) -> Bool {
  id.size > prefix.size and id[..prefix.size] == prefix
}

// What the records' ids have to be.
pub type Rule =
  | as_written  // A paper may lack one, and two are alike only if they're written alike.
  | for_marks   // Every paper has one, and no two have one key.

// Two papers have the very same id, which neither rule allows.
pub data Repeat { line: Size, id: Text }

pub Repeat is Shown {
  fn text(self) -> LogLine { "line {@line}: an earlier paper also has the id {@id}" }
}

// The records are sound, but a marks file couldn't name each of their papers.
pub type UnfitForMarks = no_id(line: Size) | respelled(line: Size, Text, earlier: Text)

pub UnfitForMarks is Shown {
  fn text(self) -> LogLine {
    match self {
      :no_id(line) => "line {line}: --marks needs an id for every paper, since row numbers shift"
      :respelled(line, id, earlier) =>
        "line {line}: --marks can't tell the id {id} from an earlier paper's {earlier}"
    }
  }
}

// The ids of the papers that have been read so far, each by the form in which it's compared.
pub type Register { pub readonly rule: Rule, taken: Map<Text, Text> }

pub fn Register.new(rule: Rule) -> Register { Register { rule, taken: Map() } }

// Returns the id of the next paper. If its cell is blank, that's the number of its row.
pub fn Register.next_id(self, take cell: Text, line: Size) -> Text {
  if not cell.is_empty() { return cell }
  if @rule == :for_marks { fail UnfitForMarks.no_id(line) }
  "#{@taken.size + 1}"
}

pub spec fn Register.has(self, id: Str) -> Bool { @taken.has(@compared(id)) }

// Fails if an earlier paper has this id.
pub fn Register.add(edit self, id: Str, line: Size) {
  compared = @compared(id)
  if @taken.get(compared) is some(earlier) {
    if earlier == id { fail Repeat { line, id } }
    fail UnfitForMarks.respelled(line, id, earlier)
  }

  @taken[compared] = id
}

fn Register.compared(self, id: Str) -> Text {
  if @rule == :for_marks { key(id) } else { id }
}
