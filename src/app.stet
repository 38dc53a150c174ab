// The curator's session, and what she can do in it. This module knows nothing about the screen.
import ./history { History }
import ./links { Links }
import ./papers { Paper }
import ./scene { Scene }

// The state is copied for each key, so its large parts are Frozen.
pub type App {
  pub readonly papers: Frozen<List<Paper>>,
  pub readonly history: Frozen<History>,
  pub readonly scene: Frozen<Scene>,
  pub readonly selected_row: Size = 0,
}

pub fn App.new(take papers: List<Paper>) -> App {
  require not papers.is_empty()

  history = History(Frozen.of(Links.among(papers)), [])
  scene = Scene.at(history, 0)
  App { papers: Frozen.of(papers), history: Frozen.of(history), scene: Frozen.of(scene) }
}

pub fn App.last_step(self) -> Size { @history.merges.size }

pub fn App.selected_paper(self) -> Size { @scene.rows[@selected_row].paper }

pub fn App.select_row(edit self, row: Size) { @selected_row = row }

// The selection moves to the merge, which keeps that in view in a long list.
pub fn App.go_to(edit self, step: Size) {
  selected = @selected_paper()
  @scene = Frozen.of(Scene.at(@history.value, step))
  @selected_row = @scene.row_of(@scene.merge?.link.b else selected)
}

pub fn App.step_forward(edit self) {
  if @scene.step < @last_step() { @go_to(@scene.step + 1) }
}

pub fn App.step_back(edit self) {
  if @scene.step > 0 { @go_to(@scene.step - 1) }
}
