// The replay, and the keys that stop it.
import server/scenarios { read_file, write_file }
import /test/keys { pick }
import ./main
import ./runs { marks_header, press, shown, start }
import ./screen { Screen, down, screen_after }

test "a replay runs from the start to the corrected profiles" {
  var screen = Screen()
  expect screen.press("{pick("P01", "P02")}dr").contains("Step  0 of 11")
  expect screen.wait(3).contains("Step  3 of 11")
  shown = screen.wait(20)
  expect shown.contains("Step 11 of 11")
  expect shown.contains("With 1 mark, the merges end in 5 profiles.")
}

test "a key stops a replay" {
  var screen = Screen()
  _ = screen.press("r")
  _ = screen.wait(2)
  _ = screen.press(each("x", down))
  expect screen.wait(5).contains("Step  2 of 12")
}

test "a replay ends within twenty beats, however many merges there are" {
  count = each(1, 2, 21, 22, 70)
  var screen = Screen("name,coauthors,institution,year\n" + "Al Roy,Bo Li,,\n".repeat(count))
  _ = screen.press("r")
  expect screen.wait(20).contains("the merges end in 1 profile.")
}

test "any other key does its own work too, once it has stopped a replay" {
  expect screen_after("re").contains("Step 12 of 12") and screen_after("r?").contains("Esc closes")
}

test "a key that only stops a replay leaves the screen as any other does" {
  before = "{pick("P01", "P02")}dr"
  expect screen_after(before + each("d", "m", "u")) == screen_after(before + "x")
}

// Picks two papers without drawing anything, which is much quicker than typing.
fn pick_directly(edit screen: Screen, pair: (Size, Size)) {
  for paper in [pair.0, pair.1] {
    screen.app.select_row(screen.app.scene.row_of(paper))
    screen.app.toggle_pick()
  }
}

// Every key is tried, so that a command that's added later is too.
test "whatever key stops a replay, the marks stay as they are" {
  var screen = Screen()
  pick_directly(edit screen, (0, 1))
  screen.app.toggle_mark(:different)
  pick_directly(edit screen, (13, 14))
  screen.app.toggle_mark(:same)
  key = "{Char(u8(each(0..128)))}"

  // The picks have one kind of mark, or the other, or none, and either list has the focus.
  picks: (Size, Size) = each((13, 14), (0, 1), (3, 8))
  if picks.0 != 13 { pick_directly(edit screen, picks) }
  expect screen.press(if picks.0 == 3 { "\tr" } else { "r" }).contains("Any key stops it.")
  _ = screen.press(key)
  expect screen.app.history.marks.map(made => (made.a, made.b)) == [(0, 1), (13, 14)]
  expect screen.app.is_replaying == (key == "r")
}

test "d, m and u only stop a replay, and work again once it has stopped" with scenarios {
  scenarios.run(main.main, autostart: false, () => {
    marks = "{marks_header}P01,P02,different\nP14,P15,same\n"
    write_file("m.csv", marks)
    run = start("--marks m.csv")
    run.type_text(pick("P01", "P02"))
    for key in ["u", "d", "m"] {
      press(run, "r", "Replaying. Any key stops it.")
      press(run, "", "Step  2 of 12")
      run.type_text(key)
      scenarios.wait(10s)
      expect read_file("m.csv") == marks and shown(run).contains(" 2 marks ─")
      expect shown(run).contains("Step  2 of 12") and shown(run).lines()[22].is_blank()
    }

    press(run, "us", "Step  0 of 11")
    expect read_file("m.csv") == "{marks_header}P01,P02,different\n"
  })
}
