// What's left on the terminal after the screen closes, so that the curator keeps her corrections.
import printf
import ./history { History }
import ./marks { Verdict }
import ./papers { Paper }

// Lists the marks, and each final profile that holds a marked paper. Marks change no other profile.
pub fn lines(papers: [Paper], history: History) -> List<Text> {
  if history.marks.is_empty() { return [] }

  var report = List<Text>()
  for verdict in [Verdict.different, :same] {
    marks = history.marks.filter(mark => mark.verdict == verdict)
    if not marks.is_empty() { report.push("Marked as by {verdict.people}:") }
    for mark in marks { report.push("  {papers[mark.a].id} and {papers[mark.b].id}") }
  }

  report.push("Corrected profiles:")
  for profile in corrected_profiles(history) { report.push("  {describe(papers, profile)}") }

  report.map(line => printf.replace_control_chars(line))
}

fn corrected_profiles(history: History) -> List<List<Size>> {
  // Both papers of every mark are listed, and in one profile just if they're the same person.
  claim every mark in history.marks {
    result.any(profile => profile.has(mark.a))
      and result.any(profile => profile.has(mark.b))
      and result.any(profile => profile.has(mark.a) and profile.has(mark.b))
        == (mark.verdict == :same)
  }

  // Nothing is listed but whole final profiles that hold a marked paper.
  claim every profile in result {
    history.profiles_at(history.merges.size).has(profile)
      and history.marks.any(mark => profile.has(mark.a) or profile.has(mark.b))
  }

  var marked = Set<Size>()
  for at, mark in history.marks {
    invariant every done in history.marks[..at] { marked.has(done.a) and marked.has(done.b) }
    invariant every paper in marked {
      history.marks.any(other => other.a == paper or other.b == paper)
    }

    marked.extend([mark.a, mark.b])
  }

  var profiles = history.profiles_at(history.merges.size)
  profiles.retain(profile => profile.any(paper => marked.has(paper)))
  profiles
}

fn describe(papers: [Paper], profile: [Size]) -> Text {
  spellings = Set.of(profile.map(paper => "{papers[paper].author.written}")).keys()
  ids = profile.map(paper => "{papers[paper].id}")
  "{spellings.join(" / ")}: {ids.join(", ")}"
}
