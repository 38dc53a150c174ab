// Whole sessions, typed as keys and read back from the screen. The model keeps its own record of
// what the curator marked, and never looks at the program's.
import /test/keys { toggle_pick }
import ./model { Library, Sketch, Step }
import ./rules { MergeLink }
import ./screen { Screen, left, listed_marks, listed_profiles, right, side_panels }

type Choice = Int where 0 <= it <= 9

type Action =
  | pick_and_mark(Choice, Choice, Verdict)
  | pick(Choice)
  | mark(Verdict)
  | undo
  | jump
  | forward
  | back
  | start
  | end
  | replay

type Actions = List<Action> where it.size <= 16

type Curator {
  library: Library,
  marks: List<Mark> = [],
  picks: List<Size> = [],
  steps: List<Step>,
  step: Size = 0,
}

fn id(paper: Size) -> Text { "#{paper + 1}" }

// Takes the action in the model, and returns the keys that take it in the program.
fn Curator.act(edit self, action: Action) -> Text {
  last = @steps.size - 1
  match action {
    :pick_and_mark(a, b, verdict) => return @act(:pick(a)) + @act(:pick(b)) + @act(:mark(verdict))
    :pick(choice) => {
      paper = choice % @library.size()
      if @picks.has(paper) { @picks.retain(other => other != paper) } else { @picks.push(paper) }
      if @picks.size == 3 { _ = @picks.remove(0) }
      return toggle_pick(id(paper))
    }
    :mark(verdict) => if @picks is [a, b] {
      mark = Mark { a: min(a, b), b: max(a, b), verdict }
      if @marks.find(mark) is some(at) {
        _ = @marks.remove(at)
      } else if model.clashes(@marks + [mark]).is_empty() {
        @marks.push(mark)
      }
    }
    :undo => _ = @marks.pop()
    :jump => if @picks is [a, b] {
      @step = @steps.find_where(step => step.group_of(a).has(b)) else @step
    }
    :forward => @step = min(@step + 1, last)
    :back => @step = max(@step - 1, 0)
    :start => @step = 0
    :end | :replay => @step = last
  }

  @merge_again()
  key_for(action)
}

table key_for(action: Action) -> Str {
  :mark(:different) => "d"
  :mark(:same)      => "m"
  :undo             => "u"
  :jump             => "j"
  :forward          => right
  :back             => left
  :start            => "s"
  :end              => "e"
  :replay           => "r"
  else              => ""
}

// If the marks change any merge, this goes to the last step before the first that they change.
fn Curator.merge_again(edit self) {
  before = @steps.map(step => step.link)
  @steps = @library.steps(@marks)
  after = @steps.map(step => step.link)
  if before == after { return }
  @step = 0
  while before.get(@step + 1) == after.get(@step + 1) { @step += 1 }
}

fn link_line(link: MergeLink) -> Text {
  pair = "{id(link.a)} and {id(link.b)}"
  if link.score is some(score) { "{score} points link {pair}" } else { "links {pair}" }
}

fn Curator.mark_line(self, mark: Mark) -> Text {
  if mark.verdict == :same { return "{id(mark.a)} = {id(mark.b)}" }
  pair = "{id(mark.a)} ≠ {id(mark.b)}"
  link = @library.blocked_link(@steps[@step], mark) else return pair
  "{pair} blocks {id(link.a)} ╳{link.score}╳ {id(link.b)}"
}

fn Curator.check(self, shown: Str) {
  // The brackets follow each of her marks, whatever the model's merges are.
  profiles = listed_profiles(shown)
  is_past_marks = @step == @steps.size - 1 or @step >= @marks.count(mark => mark.verdict == :same)
  for mark in @marks {
    is_together = profiles.any(profile => profile.has(id(mark.a)) and profile.has(id(mark.b)))
    expect if mark.verdict == :same { is_together or not is_past_marks } else { not is_together }
  }

  expected = @steps[@step]
  expect shown.contains("Step {@step} of {@steps.size - 1}")
  expect profiles == expected.groups.map(group => group.map(paper => id(paper)))
  expect side_panels(shown)
      .filter(line => line.contains("points link") or line.starts_with("links "))
    == [expected.link, expected.runner_up].filter_map(link => link.map(found => link_line(found)))
  expect listed_marks(shown) == @marks.reversed().map(mark => @mark_line(mark))
}

fn play(sketches: [Sketch], actions: [Action]) {
  library = Library(sketches)
  var curator = Curator { library, steps: library.steps([]) }
  var screen = Screen(library.csv(), size: (80, 40))  // There's room to list every mark.
  for action in actions {
    _ = screen.press(curator.act(action))
    curator.check(screen.wait(if action == :replay { library.size() } else { 0 }))
  }
}

test "the screen follows the marks that the curator made" (
  sketches: List<Sketch>,
  actions: Actions,
) {
  set_time_limit(120s)  // Each action draws the whole screen several times.
  play(sketches, actions)
}

// Drawn sessions are often short, so this one starts with ten namesakes and three marks.
test "the screen follows the marks when there are several already" (actions: Actions) {
  set_time_limit(120s)
  sketches = List.filled_by(9, at => Sketch {
    name: at % 3,
    coauthors: [at < 4, at % 2 == 0, at > 5, at % 3 == 1, false],
    institution: at % 4,
    year: at % 6,
  })

  marking: List<Action> = [
    :pick_and_mark(0, 1, :different),
    :pick_and_mark(4, 7, :different),
    :pick_and_mark(2, 9, :different),
    :end,
  ]
  play(sketches, marking + actions)
}
