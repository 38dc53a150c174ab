// Which paper an id in the marks file names, however it's spelled.
import ./papers { Paper }

// Sets aside the case of A to Z, and one leading prefix if anything follows it.
fn key(id: Str) -> Text {
  lower = id.lower_ascii()
  rest = lower.strip_prefix("https://doi.org/") else lower.strip_prefix("doi:") else ""
  if rest.is_empty() { lower } else { rest }
}

// Two ids count as one just if these are equal.
pub type Named =
  | paper(Size)
  | absent(key: Text)
  | unclear(id: Text)  // Several papers have its key, and none has just this spelling.

pub type Index {
  by_key: Map<Text, Size?>,  // none if several papers have the key
  by_id: Map<Text, Size>,    // only the papers that share a key
}

pub fn Index.new(papers: [Paper]) -> Index {
  var by_key = Map<Text, Size?>(), by_id = Map<Text, Size>()
  for at, paper in papers {
    edit holder = by_key.get_or_insert(key(paper.id), at)
    if holder == at { continue }
    if holder is some(first) { by_id[papers[first].id] = first }
    by_id[paper.id] = at
    holder = none
  }

  Index { by_key, by_id }
}

// Papers that share a key are told apart by their exact ids, so that no mark moves between them.
pub fn Index.find(self, id: Str) -> Named {
  wanted = key(id)
  holder = @by_key.get(wanted) else return :absent(wanted)
  at = holder else @by_id.get(id) else return :unclear(id)
  :paper(at)
}
