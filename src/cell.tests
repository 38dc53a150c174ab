// A line break inside a cell is shown as a space is.
import server/scenarios { read_file, write_file }
import ./main
import ./papers
import ./runs { exit_code_after, press, start }
import ./screen { Screen, down, right, side_panels }
import ./summary

// Every cell of text has the gap in it. Returns each screen of a session, and then the summary.
fn session_with(gap: Str, columns: Int) -> List<Text> {
  var records = "id,name,coauthors,institution,year,title\n"
  for at, given in ["Wei", "Wei", "W."] {
    cells = ["paper_{at}", "{given}_Chen", "Al_Roy;Bo_Li", "Skerry_Lab", "2000", "Kelp_beds"]
    records.add(cells.map(cell => "\"{cell.replace("_", gap)}\"").join(",") + "\n")
  }

  var screen = Screen(records, size: (columns, 24))
  shown = ["", right, right, "\x1b[H {down} j", "m", "u", "d", "e"].map(keys => screen.press(keys))
  shown + summary.lines(screen.app.papers.value, screen.app.history.value)
}

test "a name isn't shown twice for having a line break on just one paper" {
  var screen = Screen("name,coauthors,institution,year\nAl Roy,,Alder,\n\"Al\nRoy\",,Alder,\n")
  expect screen.press(right).contains("+25 both by Al Roy")
  _ = screen.press("\x1b[H {down} m")
  expect summary.lines(screen.app.papers.value, screen.app.history.value).last()
    == "  Al Roy: #1, #2"
}

test "a line break in any cell is shown as a space is, wherever that's shown" {
  line_break = each("\n", "\r\n", "\r", "\x0b", "\x0c", "\u{85}", "\u{2028}", "\u{2029}")
  columns = each(80, 160)
  expect session_with(line_break, columns) == session_with(" ", columns)
}

test "a line break in an institution is drawn as a space" {
  var screen = Screen(papers.sample.replace("Skerry Marine Lab", "\"Skerry Marine\nLab\""))
  expect side_panels(screen.press(right)).has("+20 both at Skerry Marine Lab")
}

test "a line break is listed as a space, but a search and the output keep it" with scenarios {
  scenarios.run(main.main, autostart: false, () => {
    write_file("r.csv", "id,name,coauthors,institution,year\nP1,\"Al\nRoy\",,,\n")
    run = start("r.csv --out o.csv", "P1 Al Roy")
    press(run, "/Al Roy\r", "No paper mentions Al Roy.")
    expect exit_code_after(run, "q") == 0
    expect read_file("o.csv") == "id,name,profile\nP1,\"Al\nRoy\",P1\n"
  })
}
