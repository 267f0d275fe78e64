// Runs the view with no terminal, for the other tests in this folder.
import extra/term_ui as ui
import extra/tui { Frame }
import /src/app { App }
import /src/assessment { Assessment }
import /src/facts { Estimate }
import /src/helpers { three_sightings }
import /src/view { show }

pub fn empty_form() -> App {
  App.new(Assessment {}) catch e { panic("{e.message}") }
}

pub fn render(edit session: ui.Session, edit app: App) -> Frame {
  session.render((edit provider) => with ui.View = edit provider { show(edit app) })
}

// Types each group of keys, and returns the state and the screen. By default it starts as a saved
// assessment with nothing entered does.
pub fn frame_after(groups: [Text], take start: App = empty_form()) -> (App, Frame) {
  var app = start, session = ui.Session.new((80, 24))
  for keys in groups { session.send_keys(keys) }
  frame = render(edit session, edit app)
  (app, frame)
}

pub fn after_typing(groups: [Text], take start: App = empty_form()) -> (App, Text) {
  (app, frame) = frame_after(groups, start)
  (app, frame.text())
}

pub fn entered(groups: [Text]) -> Assessment { after_typing(groups).0.assessment }

pub fn screen(groups: [Text]) -> Text { after_typing(groups).1 }

pub fn sighting_texts(groups: [Text]) -> List<Text> {
  entered(groups).sightings.map(seen => seen.text())
}

// Returns the line of the screen that says what was deleted, blanked, made exact or undone.
pub fn notice_on(frame: Str) -> Text? {
  frame.lines()
    .map(line => "{line.trim()}")
    .first_where(
      line => ["Deleted ", "Blanked ", "Made ", "Und"].any(verb => line.starts_with(verb))
    )
}

pub fn with_three_sightings(range: Estimate, squares: Estimate = Estimate {}) -> App {
  App.new(Assessment { range, squares, sightings: three_sightings() })
}

pub type Digit = Int where 0 <= it <= 9
pub type Index = Int where 0 <= it <= 2
