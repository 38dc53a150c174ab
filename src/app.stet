// The curator's session, and what she can do in it. This module knows nothing about the screen.
import io
import unicode
import ./cell { Cell }
import ./chain { Hop }
import ./history { History }
import ./links { Links }
import ./marks { Clash, Mark, Verdict, toggled }
import ./marks_file { MarksFile }
import ./papers { Paper }
import ./questions { joining_step }
import ./rules { are_together, is_clash }
import ./scene { Scene }

pub type Dialog = closed | help | find

// The answer to a key. Any two papers that it names are kept apart from its words, so that the
// screen can shorten their ids. They come after `text`, and `hint` is left out if there's no room.
pub data Notice { text: Text = "", pair: (Size, Size)? = none, rest: Text = "", hint: Text = "" }

// The state is copied for each key, so its large parts are Frozen.
pub type App {
  pub readonly papers: Frozen<List<Paper>>,
  pub readonly history: Frozen<History>,
  pub readonly marks_file: Frozen<MarksFile>?,
  pub readonly scene: Frozen<Scene>,
  pub readonly selected_row: Size = 0,
  pub readonly picks: List<Size> = [],  // up to two different papers, the latest one last
  pub readonly chain: List<Hop> = [],   // from the first pick to the second
  pub readonly is_replaying: Bool = false,
  pub readonly notice: Notice = Notice {},
  pub dialog: Dialog = :closed,
  pub query: Text = "",
}
  // The merges are those of these papers, and the scene is never out of date.
  claim @history.links.value == Links.among(@papers.value)
  claim @scene.step <= @history.merges.size
    and @scene.value == Scene.at(@history.value, @scene.step)

  // No mark is there twice, so taking the latest away leaves all the others.
  claim every mark in @history.marks { @history.marks.count_of(mark) == 1 }

  // The marks in force are just those of the marks file, in its order.
  claim if @marks_file is some(file) { @history.marks == file.marks() }

  // A session that has a marks file never stops saving to it.
  claim every method except [set_scene] { (@marks_file is none) == (old @marks_file is none) }

  // Only two commands, with their helpers, can add a mark or lose one.
  claim every method except [toggle_mark, undo_mark, remove_mark, change_mark, set_scene] {
    @history.marks == old @history.marks
  }

pub fn App.new(take papers: List<Paper>, take marks_file: MarksFile? = none) -> App {
  require not papers.is_empty()
  claim identical(result.papers.value, old papers)
  claim result.history.marks == (old marks_file?.marks() else [])

  history = History(Frozen.of(Links.among(papers)), marks_file?.marks() else []) catch _ {
    panic("a file whose marks clash isn't opened")
  }

  scene = Scene.at(history, 0)
  App {
    papers: Frozen.of(papers),
    history: Frozen.of(history),
    marks_file: marks_file.map(file => Frozen.of(file)),
    scene: Frozen.of(scene),
  }
}

pub fn App.last_step(self) -> Size { @history.merges.size }

pub fn App.selected_paper(self) -> Size { @scene.rows[@selected_row].paper }

pub fn App.select_row(edit self, row: Size) { @selected_row = row }

// The selection moves to the merge, which keeps that in view in a long list.
pub fn App.go_to(edit self, step: Size) {
  claim @scene.step == step

  @set_scene(@history, @marks_file, step)
}

// The history, its file and its scene change together, so that none is ever out of date.
fn App.set_scene(
  edit self,
  take history: Frozen<History>,
  take marks_file: Frozen<MarksFile>?,
  step: Size,
) {
  proved require history.links == @history.links
  proved require every mark in history.marks { history.marks.count_of(mark) == 1 }
  proved require if marks_file is some(file) { history.marks == file.marks() }

  selected = @selected_paper()
  @scene = Frozen.of(Scene.at(history.value, step))
  @history = history
  @marks_file = marks_file
  @selected_row = @scene.row_of(@scene.merge?.link.b else selected)
}

pub fn App.step_forward(edit self) {
  if @scene.step < @last_step() { @go_to(@scene.step + 1) }
}

pub fn App.step_back(edit self) {
  if @scene.step > 0 { @go_to(@scene.step - 1) }
}

// Selects the paper whose id is the query, so that P1 doesn't find P10, or else the next match.
pub fn App.find(edit self) {
  id = unicode.trim(@query)
  found = @papers.value.find_where(paper => paper.id.exact == id)
    else @papers.value.find_where(paper => unicode.equals_no_case(paper.id.exact, id))
  if found is some(paper) { @selected_row = @scene.row_of(paper) } else { @find_next() }
}

// Selects the next paper in the list that mentions the query, going on from the top if need be.
pub fn App.find_next(edit self) {
  if @query.is_blank() {
    @notice = Notice { text: "Press / and type what to find." }
    return
  }

  for distance in 1..=@scene.rows.size {
    row = (@selected_row + distance) % @scene.rows.size
    if @papers.value[@scene.rows[row].paper].mentions(@query) { return @select_row(row) }
  }

  @notice = Notice { text: "No paper mentions {@query}." }
}

// Picks the selected paper, or drops it if it's picked. A third pick replaces the oldest.
pub fn App.toggle_pick(edit self) {
  paper = @selected_paper()
  if @picks.find(paper) is some(at) {
    _ = @picks.remove(at)
  } else {
    @picks = @picks.last_items(1) + [paper]
  }

  @trace_chain()
}

fn App.trace_chain(edit self) {
  @chain = if @picks is [from, to] { chain.between(@history.value, from, to) } else { [] }
}

const pick_first = Notice { text: "Pick two papers first, with ↑ ↓ and Space." }

// Goes to the merge that joined the two picked papers.
pub fn App.jump(edit self) {
  claim if old @picks is [a, b] and are_together(@history.merges, a, b) {
    @scene.step >= 1
      and are_together(@history.merges[..@scene.step], a, b)
      and not are_together(@history.merges[..@scene.step - 1], a, b)
  } else {
    @scene.step == old @scene.step
  }

  [a, b] = copy @picks else {
    @notice = pick_first
    return
  }

  if joining_step(@history.value, a, b) is some(step) {
    @go_to(step)
    is_scored = @history.merges[step - 1].link.score is not none
    hint = if is_scored { " It's the weakest link in their chain." } else { "" }
    @notice = Notice { text: "Merge {step} joined ", pair: (a, b), rest: ".", hint }
  } else {
    @notice = Notice { text: "No merge joins ", pair: (a, b), rest: "." }
  }
}

// Gives the two picked papers this mark, or takes it away if they have it.
pub fn App.toggle_mark(edit self, verdict: Verdict) {
  spec before = old @history.marks
  claim if old @picks is [a, b] {
    wanted = toggled(before, Mark { a: min(a, b), b: max(a, b), verdict })
    @history.marks == wanted
      or @history.marks == before
        and (names_clash(@notice, wanted) or MarksFile.save_toggled failed)
  } else {
    @history.marks == before
  }

  [a, b] = copy @picks else {
    @notice = pick_first
    return
  }

  mark = Mark { a: min(a, b), b: max(a, b), verdict }
  if @history.marks.has(mark) { return @remove_mark(mark) }

  joined_before = joining_step(@history.value, a, b)
  if not @change_mark(mark) { return }
  (outcome, hint) = match (joined_before, joining_step(@history.value, a, b)) {
    (_, some(step)) => ("Merge {step} joins them.", " Press r to replay.")
    (some(step), none) => ("Merge {step} is undone.", " Press r to replay.")
    (none, none) => ("No merge joined them.", "")
  }

  @notice = Notice { pair: (a, b), rest: " are by {verdict.people}. {outcome}", hint }
}

// The notice names two papers that are marked as different, and that the other marks would join.
spec fn names_clash(notice: Notice, marks: [Mark]) -> Bool {
  any apart in marks { notice.pair == (apart.a, apart.b) and is_clash(marks, apart) }
}

// Takes away the latest mark.
pub fn App.undo_mark(edit self) {
  spec before = old @history.marks
  claim @history.marks
    == if MarksFile.save_toggled failed { before } else { before[..max(before.size - 1, 0)] }

  if @history.marks.last() is some(mark) {
    // No mark is there twice, so only the last one goes.
    prove toggled(@history.marks, mark) == @history.marks[..@history.marks.size - 1]
    @remove_mark(mark)
  } else {
    @notice = Notice { text: "There are no marks." }
  }
}

fn App.remove_mark(edit self, mark: Mark) {
  if @change_mark(mark) {
    @notice = Notice { pair: (mark.a, mark.b), rest: " are no longer marked." }
  }
}

// Adds a mark or takes it away, and makes the merges again. If any of them changes, this goes to
// the step before the first that does. Returns false if it's refused, with a notice that says why.
fn App.change_mark(edit self, mark: Mark) -> Bool {
  spec before = old @history.marks
  spec wanted = toggled(before, mark)
  claim @history.marks == if result { wanted } else { before }

  // Only a clash or a failure to save refuses a change, and no clash stops a mark being taken away.
  claim result
    or MarksFile.save_toggled failed
    or not before.has(mark) and names_clash(@notice, wanted)

  // No change is accepted until it's saved.
  claim if result { MarksFile.save_toggled never failed }
  claim if result and old @marks_file is not none { MarksFile.save_toggled returned _ }

  history = @history.with_toggled(mark) catch Clash { apart } {
    @notice = clash_notice(mark.verdict, apart)
    return false
  }

  saved = @marks_file.map(file => Frozen.of(file.save_toggled(mark, @papers.value))) catch e {
    @notice = unsaved_notice(e)
    return false
  }

  step = history.step_before_change(@history.value) else @scene.step
  @set_scene(Frozen.of(history), saved, step)
  @trace_chain()
  true
}

// Says why a mark with this verdict can't stand beside `apart`.
fn clash_notice(verdict: Verdict, apart: Mark) -> Notice {
  (text, rest) = match verdict {
    :same => ("Refused: that would join ", ", marked as different.")
    :different => ("Refused: your marks join ", " as the same person.")
  }

  Notice { text, pair: (apart.a, apart.b), rest }
}

// The path is left out, since a long one would push the reason off the screen.
fn unsaved_notice(failure: io.Error) -> Notice {
  reason = if failure.reason is :changed {
    "the file changed elsewhere, so start again"
  } else {
    "{failure.reason}"
  }

  Notice { text: "Refused, since it couldn't save: {reason}." }
}

pub fn App.start_replay(edit self) {
  @go_to(0)
  @is_replaying = true
}

// A long history takes several steps to a beat, so that no replay has more beats than this.
const max_beats = 20

pub fn App.advance_replay(edit self) {
  @go_to(min(@scene.step + @last_step().ceil_div(max_beats), @last_step()))
  if @scene.step == @last_step() {
    @is_replaying = false
    marks = @history.marks.size.with_noun("mark", "marks")
    profiles = @scene.profile_count.with_noun("profile", "profiles")
    @notice = Notice { text: "With {marks}, the merges end in {profiles}." }
  }
}

// Any key stops a replay, and clears the answer to the key before.
pub fn App.interrupt(edit self) {
  @is_replaying = false
  @notice = Notice {}
}

pub fn App.id(self, paper: Size) -> read Cell { @papers.value[paper].id }
