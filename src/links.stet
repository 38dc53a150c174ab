// Every link between two papers, strongest first.
import ./evidence
import ./papers { Paper }

// `a` and `b` are the papers' positions in their file.
pub data Link { a: Size, b: Size, score: Int }

pub type Links { pub readonly paper_count: Size, pub readonly ranked: List<Link> }
  claim every link in @ranked { link.a < link.b < @paper_count }
  claim every i in 0..@ranked.size {
    every j in i..@ranked.size { @ranked[i].score >= @ranked[j].score }
  }

// Links with equal scores are in the order of their later paper, and then of their earlier one.
pub fn Links.among(papers: [Paper]) -> Links {
  claim result.paper_count == papers.size

  // No link is invented, and none is missed.
  claim every link in result.ranked {
    evidence.link_score(papers[link.a], papers[link.b]) == link.score
  }

  claim every b in 0..papers.size {
    every a in 0..b { is_listed(papers, a, b, result.ranked) }
  }

  // Only papers with the same surname can be linked, so no others are compared.
  var ranked = List<Link>(), by_surname = Map<Text, List<Size>>()
  for b, paper in papers {
    invariant every _, earlier in by_surname {
      every a in earlier { a < b }
    }

    invariant every a in 0..b {
      by_surname.get(papers[a].author.surname) is some(earlier) and earlier.has(a)
    }

    invariant every link in ranked {
      link.a < link.b < b and evidence.link_score(papers[link.a], papers[link.b]) == link.score
    }

    invariant every done in 0..b {
      every a in 0..done { is_listed(papers, a, done, ranked) }
    }

    edit namesakes = by_surname.get_or_insert(paper.author.surname, [])
    ranked.append(links_to(papers, b, namesakes))
    namesakes.push(b)
  }

  ranked.sort_by_int(link => -link.score)
  Links { paper_count: papers.size, ranked }
}

fn links_to(papers: [Paper], b: Size, candidates: [Size]) -> List<Link> {
  proved require b < papers.size, every a in candidates { a < b }
  claim every link in result {
    link.a < b and link.b == b and evidence.link_score(papers[link.a], papers[b]) == link.score
  }

  claim every a in candidates { is_listed(papers, a, b, result) }

  var found = List<Link>()
  for a in candidates {
    if evidence.link_score(papers[a], papers[b]) is some(score) { found.push(Link { a, b, score }) }
  }

  found
}

// If papers `a` and `b` are linked, their link is among `links`.
spec fn is_listed(papers: [Paper], a: Size, b: Size, links: [Link]) -> Bool {
  if a < papers.size
      and b < papers.size
      and evidence.link_score(papers[a], papers[b]) is some(score) {
    links.has(Link { a, b, score })
  }
}
