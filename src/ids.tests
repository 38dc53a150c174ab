import ./id_index { Index }
import ./papers

fn index_of(ids: [Str]) -> Index {
  rows = ids.map(id => "{id},Roy,,,\n").join("")
  Index(papers.read("id,name,coauthors,institution,year\n{rows}", :for_marks))
}

fn names(id: Str, papers_id: Str) -> Bool { index_of([papers_id]).find(id) == :paper(0) }

const prefixes: List<Text> = ["", "doi:", "DoI:", "https://doi.org/", "HTTPS://Doi.ORG/"]

test "case and one prefix, on either id or on both, are overlooked" {
  expect names("{each(prefixes)}10.5555/KELP.az", "{each(prefixes)}10.5555/Kelp.AZ")
  expect names("p01", "P01") and names("Éa", "ÉA")
}

test "no other difference is overlooked" {
  other = each(
    "k1",
    "k.01",
    "k01/",
    "k%301",
    "k\u{200b}01",
    "\u{212a}01",  // the Kelvin sign, whose lower case is k
    "doi.org/k01",
    "http://doi.org/k01",
    "https://dx.doi.org/k01",
    "https://doi.org//k01",
    "doi: k01",
    "doı:k01",
    "k01doi:",
    "kdoi:01",
    "doi:doi:k01",
    "doi:https://doi.org/k01",
    "https://doi.org/doi:k01",
  )
  id = "{each(prefixes)}k01"
  expect not names(other, id) and not names(id, other)
}

test "only the letters A to Z lose their case" {
  expect not names("é", "É") and not names("[", "\{") and not names("@", "`")
}

test "a prefix with nothing after it is the id itself" {
  expect not names("doi:", "https://doi.org/")
  expect names("{each(prefixes)}DOI:", "doi:")
  expect names("{each(prefixes)}HTTPS://doi.org/", "https://doi.org/")
}

test "each id names its own paper, and one that names none is known by its key" {
  index = index_of(["ab", "x", "doi:doi:ab"])
  expect index.find("doi:AB") == :paper(0) and index.find("DOI:doi:ab") == :paper(2)
  expect index.find("X") == :paper(1) and index.find("doi:Y") == :absent("y")
}

test "two ids that count as one are refused just where marks are kept" {
  (first, second) = ("{each(prefixes)}ab", "{each(prefixes)}AB")
  records = "id,name,coauthors,institution,year\n{first},Roy,,,\nx,Roy,,,\n{second},Roy,,,\n"
  expect papers.read(records, :for_marks) fails UnfitForMarks.respelled(4, second, first)
  expect papers.read(records).map(paper => paper.id.exact) == [first, "x", second]
}
