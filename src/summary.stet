// What's left on the terminal after the screen closes, so that the curator keeps her corrections.
import printf
import ./history { History }
import ./papers { Paper }

// Lists the marks, and each final profile that holds a marked paper. Marks change no other profile.
pub fn lines(papers: [Paper], history: History) -> List<Text> {
  if history.marks.is_empty() { return [] }

  var report: List<Text> = ["Marked as by different people:"]
  for mark in history.marks { report.push("  {papers[mark.a].id} and {papers[mark.b].id}") }

  report.push("Corrected profiles:")
  for profile in corrected_profiles(history) { report.push("  {describe(papers, profile)}") }

  report.map(line => printf.replace_control_chars(line))
}

fn corrected_profiles(history: History) -> List<List<Size>> {
  // Both papers of every mark are listed, and never in one profile.
  claim every mark in history.marks {
    result.any(profile => profile.has(mark.a))
      and result.any(profile => profile.has(mark.b))
      and not result.any(profile => profile.has(mark.a) and profile.has(mark.b))
  }

  // Nothing is listed but whole final profiles that hold a marked paper.
  claim every profile in result {
    history.profiles_at(history.merges.size).has(profile)
      and history.marks.any(mark => profile.has(mark.a) or profile.has(mark.b))
  }

  var marked = Set<Size>()
  for at, mark in history.marks {
    invariant every done in history.marks[..at] { marked.has(done.a) and marked.has(done.b) }
    invariant every paper in marked {
      history.marks.any(other => other.a == paper or other.b == paper)
    }

    marked.extend([mark.a, mark.b])
  }

  var profiles = history.profiles_at(history.merges.size)
  profiles.retain(profile => profile.any(paper => marked.has(paper)))
  profiles
}

fn describe(papers: [Paper], profile: [Size]) -> Text {
  spellings = Set.of(profile.map(paper => papers[paper].author.written)).keys()
  "{spellings.join(" / ")}: {profile.map(paper => papers[paper].id).join(", ")}"
}
