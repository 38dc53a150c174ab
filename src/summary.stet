// What's left on the terminal after the screen closes, so that the curator keeps her corrections.
import printf
import ./history { History }
import ./papers { Paper }

// Lists the marks, and each final profile that holds a marked paper. Marks change no other profile.
pub fn lines(papers: [Paper], history: History) -> List<Text> {
  if history.marks.is_empty() { return [] }

  var report: List<Text> = ["Marked as by different people:"], marked = Set<Size>()
  for mark in history.marks {
    report.push("  {papers[mark.a].id} and {papers[mark.b].id}")
    marked.extend([mark.a, mark.b])
  }

  report.push("Corrected profiles:")
  for profile in history.profiles_at(history.merges.size) {
    if profile.any(paper => marked.has(paper)) { report.push("  {describe(papers, profile)}") }
  }

  report.map(line => printf.replace_control_chars(line))
}

fn describe(papers: [Paper], profile: [Size]) -> Text {
  spellings = Set.of(profile.map(paper => papers[paper].author.written)).keys()
  "{spellings.join(" / ")}: {profile.map(paper => papers[paper].id).join(", ")}"
}
