test "links are ranked by score, and ties by their papers' order" {
  records = papers.read("""
    name,coauthors,institution,year
    Wei Chen,,Alder,
    Al Roy,,Alder,
    Wei Chen,,Alder,
    Al Roy,,Alder,
    Wei Chen,Bo Li,Alder,
    Wei Chen,Bo Li,Alder,
    """)
  expect Links.among(records).ranked.map(link => (link.a, link.b, link.score))
    == [(4, 5, 65), (0, 2, 45), (1, 3, 45), (0, 4, 45), (2, 4, 45), (0, 5, 45), (2, 5, 45)]
}

test "no papers have no links" { expect Links.among([]).ranked.is_empty() }
