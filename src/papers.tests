const header = "name,coauthors,institution,year\n"

test "the sample has sixteen papers" {
  papers = read(sample)
  expect papers.size == 16
  expect papers[9].id.exact == "P10"
    and papers[9].author.written.exact == "W. Chen"
    and papers[9].year == 2016
  expect papers[9].coauthors.map((_, name) => name.exact) == ["Priya Nair", "Omar Said"]
  expect papers[9].institution?.key == "alder university"
  expect papers[9].title.exact == "Masking without fresh randomness"
}

test "columns may come in any order and case, and ids and titles are optional" {
  [paper] = read("Year, Name ,notes,Institution,Coauthors\r\n2001,\"Chen, Wei\",x,A  B,\r\n")
    else panic("that's one paper")
  expect paper.id.exact == "#1" and paper.title.exact == "" and paper.year == 2001
  expect paper.author.surname == "chen" and paper.institution?.key == "a b"
}

test "a paper with no id is called by its row, and not by its line" {
  papers = read("\u{feff}id,title,{header},\"Two\nlines\",Chen,,,\n\nb,,Roy,,,\n,,Li,,,\n")
  expect papers.map(paper => paper.id.exact) == ["#1", "b", "#3"]
}

test "only the name has to be filled in" {
  paper = read("{header}Chen, ; , , \n")[0]
  expect paper.coauthors.is_empty() and paper.institution is none and paper.year is none
}

test "a coauthor counts once, and the author isn't their own coauthor" {
  paper = read("{header}Wei Chen,\"Al Roy; Chen, Wei; Roy, Al;\",,\n")[0]
  expect paper.coauthors.keys() == ["roy,al"]
}

test "a placeholder is still one with et al. after it" {
  written = "\"{each("N.A.", "Anonymous", "-", "")}{each(" et al.", ", et al.")}\""
  expect read("{header}Chen,{written},,\n")[0].coauthors.is_empty()
  expect read("{header}{written},,,\n") fails Problem.bad_name(2, _, _)
}

test "a paper is found however its text was typed" {
  paper = read("{header}Jo O’Neil,,Alder–Tarn,\n")[0]
  expect paper.mentions(each("o'neil", "O’NEIL", "alder-tarn")) and not paper.mentions("oneil")
}

test "a bad record is refused with its line" {
  expect read("{header}Chen,,,2001\n,,,2001\n") fails Problem.bad_name(3, "", :blank)
  expect read("{header}Chen,.,,2001\n") fails Problem.bad_name(2, ".", :no_surname)
  year = each("soon", "-1", "10000", "99999999999999999999")
  expect read("{header}Chen,,,{year}\n") fails Problem.bad_year(2, year)
  expect read("id,{header}a,Chen,,,\na,Roy,,,\n") fails ids.Repeat { line: 3, id: "a" }
  expect read("{header}Chen,,\n") fails csv.ParseError { line: 2, kind: :wrong_cell_count }
}

test "the first fault is reported, and in a row that's a missing id, its cells and then a repeat" {
  start = "id,{header}a,Chen,,,\n"
  expect read("{start},,,,soon\n", :for_marks) fails ids.UnfitForMarks.no_id(3)
  expect read("{start}{each("a", "A")},Roy,,,soon\n", :for_marks) fails Problem.bad_year(3, _)
  expect read("{start}A,Roy,,,\nb,,,,\n", :for_marks) fails ids.UnfitForMarks.respelled(3, "A", "a")
}

test "a file needs its columns and a paper" {
  expect read("") fails Problem.missing_column("name")
  expect read("name,coauthors,year\n") fails Problem.missing_column("institution")
  expect read(header) fails Problem.no_papers
}

test "a header names no column twice, and a row has a cell for each column" {
  twice = each("name", " NAME", "notes,Notes")
  expect read("\n{twice},{header}") fails csv.ParseError { line: 2, kind: :duplicate_column }
  expect read(",,{header},,Chen,,,\n").size == 1
  expect read("{header}Chen,,,,\n") fails csv.ParseError { line: 2, kind: :wrong_cell_count }
}

test "any text is read or refused" (text: Text) {
  papers = read(header + each(text, "Chen,{text},{text},")) catch _ { return }
  expect not papers.is_empty()
}

test "a cell that names nothing reads as a blank one does" (choices: List<u8>) {
  signs = ["-", "—", "?", "*", "/", "#", "(", "]", "_", "…", " ", "\u{200b}"]
  around = choices.first_items(3).map(choice => signs[choice % signs.size]).join("")
  word = each(
    "",
    "N/A",
    "n.a.",
    "NA",
    "None",
    "NULL",
    "Unknown",
    "et al.",
    "Et. Al",
    "others",
    "ANONYMOUS",
  )
  written = "{around}{word}{around}"
  expect read("{header}Chen,{written},{written},\n") == read("{header}Chen,,,\n")
  expect read("{header}Chen,Al Roy;{written},,\n") == read("{header}Chen,Al Roy,,\n")
  expect read("{header}{written},Al Roy,Alder,\n") fails Problem.bad_name(2, _, _)
}

test "a name that only looks like a placeholder counts" {
  written = each("E. Tal", "Li Na", "N. A. Roy", "N. One", "Unknown Worlds Lab", "42", "北大")
  paper = read("{header}Chen,{written},{written},\n")[0]
  expect paper.coauthors.map((_, name) => name.exact) == [written]
    and paper.institution?.written.exact == written
  expect read("{header}{written},,,\n")[0].author.written.exact == written
}

test "Anonymous and N/A get no profile, and Anonymous is no coauthor" {
  author = each("Anonymous", "N/A")
  expect read("{header}Wei Chen,,Alder,2000\n{author},,Alder,2000\n") fails Problem.bad_name(
    3,
    author,
    :placeholder,
  )
  expect read("{header}Wei Chen,Anonymous,Alder,2000\n")[0].coauthors.is_empty()
}

const endings: List<Text> = ["", " Jr.", ", III", " et al.", ", Sr., et al."]

test "a name with initials is read with its real surname, or else refused" (choices: List<u8>) {
  letters = ["W", "m", "É", "İ", "Ж", "Ọ\u{300}"]
  gap = each(" ", ".", ". ", "-", ".-")
  initials = (choices.first_items(2) + [0]).map(choice => letters[choice % letters.size]).join(gap)
  given = "{each("", "Wei ")}{initials}{each("", ".")}"
  ending = each(endings)

  clear = each("{given} Chen{ending}", "Chen, {given}{ending}")
  expect read("{header}\"{clear}\",,,\n")[0].author.surname == "chen"

  unclear = "Chen {given}{ending}"
  expect read("{header}\"{unclear}\",,,\n") fails Problem.bad_name(2, unclear, _)
  expect read("{header}Al Roy,\"Bo Li; {unclear}\",,\n") fails Problem.bad_name(2, unclear, _)
}

test "several people are never read as one, if their commas show it" (choices: List<u8>) {
  people = ["Al Roy", "B. Li", "Ng, Cy", "Fox", "Di Fox Jr.", "Wu, E."]
  list = choices.first_items(5).map(choice => people[choice % people.size]) + ["Ng, Cy", "Al Roy"]
  written = list.join(each(",", ", ")) + each(endings)
  expect read("{header}\"{written}\",,,\n") fails Problem.bad_name(2, written, _)
  expect read("{header}Chen,\"{written}\",,\n") fails Problem.bad_name(2, written, _)
}
