import ./screen { Screen, left, right, side_panels }

const header = "name,coauthors,institution,year\n"

// Returns the lines of the panels beside the list.
fn panels_after(keys: Str, records: Str = papers.sample) -> List<Text> {
  var screen = Screen(records)
  side_panels(screen.press(keys))
}

test "the weak link is shown with what its papers share, and what they don't" {
  expect panels_after("e{left}")[..13] == [
    "Merge 11",
    "44 points link P10 and P11",
    "+15 by W. Chen and Wei Chen",
    "+0 no coauthor in common",
    "+20 both at Alder University",
    "+9 in 2016 and 2017",
    "Joins 5 papers and 5 papers",
    "Runner-up, 3 points behind",
    "41 points link P09 and P16",
    "+15 both by A. Okafor",
    "+0 no coauthor in common",
    "+20 both at Fenwick College",
    "+6 in 2015 and 2019",
  ]
}

test "only the coauthors in common are named, and each side's papers are counted" {
  expect panels_after(right.repeat(10))[..7] == [
    "Merge 10",
    "52 points link P03 and P06",
    "+25 both by Wei Chen",
    "+20 with Marta Ilves",
    "+0 different institutions",
    "+7 in 2011 and 2014",
    "Joins 2 papers and 3 papers",
  ]
}

test "the reasons agree with the points when a field is written in two ways" {
  expect panels_after(right, "{header}Al Roy,Bo Li,Alder,2010\nAL ROY,bo li,ALDER,2010\n")[1..6]
    == [
      "75 points link #1 and #2",
      "+25 by Al Roy and AL ROY",
      "+20 with Bo Li",
      "+20 both at Alder",
      "+10 both in 2010",
    ]
}

test "the first step says whether there's anything to merge" {
  expect panels_after("").join(" ").contains("Press → to merge")
  expect panels_after("", "{header}Al Roy,,,\n").join(" ").contains("so none is made.")
}
