fn index_of(ids: [Str]) -> Index {
  rows = ids.map(id => "{id},Roy,,,\n").join("")
  Index(papers.read("id,name,coauthors,institution,year\n{rows}"))
}

fn names(id: Str, papers_id: Str) -> Bool { index_of([papers_id]).find(id) == :paper(0) }

const prefixes: List<Text> = ["", "doi:", "DoI:", "https://doi.org/", "HTTPS://Doi.ORG/"]

test "case and one prefix, on either id or on both, are overlooked" {
  expect names("{each(prefixes)}10.5555/KELP.az", "{each(prefixes)}10.5555/Kelp.AZ")
  expect names("p01", "P01") and names("Éa", "ÉA")
}

test "no other difference is overlooked" {
  other = each(
    "k1",
    "k.01",
    "k01/",
    "k%301",
    "k\u{200b}01",
    "\u{212a}01",  // the Kelvin sign, whose lower case is k
    "doi.org/k01",
    "http://doi.org/k01",
    "https://dx.doi.org/k01",
    "https://doi.org//k01",
    "doi: k01",
    "doı:k01",
    "k01doi:",
    "kdoi:01",
    "doi:doi:k01",
    "doi:https://doi.org/k01",
    "https://doi.org/doi:k01",
  )
  id = "{each(prefixes)}k01"
  expect not names(other, id) and not names(id, other)
}

test "only the letters A to Z lose their case" {
  expect not names("é", "É") and not names("[", "\{") and not names("@", "`")
}

test "a prefix with nothing after it is the id itself" {
  expect not names("doi:", "https://doi.org/")
  expect names("{each(prefixes)}DOI:", "doi:")
  expect names("{each(prefixes)}HTTPS://doi.org/", "https://doi.org/")
}

test "papers whose ids count as one are named only by their exact ids" {
  ids: List<Str> = ["ab", "x", "AB", "doi:ab"]
  index = index_of(ids)
  for at, id in ids { expect index.find(id) == :paper(at) }
  expect index.find("Ab") == :unclear("Ab")
  expect index.find("X") == :paper(1) and index.find("doi:Y") == :absent("y")
}
