// One run of the program on one file: the form, and when it's saved and its text report written.
import system { Setting }
import extra/term_ui as ui
import ./app { App }
import ./file_format
import ./findings { Findings }
import ./status_line { Reply }
import ./storage { Ownership }
import ./text_report
import ./view

const save_delay = 500ms

pub type Window { file: Setting, app: App, ownership: Ownership }

// Fails with a StorageError if the file can't be read, and a Refusal if it isn't a valid
// assessment.
pub fn Window.open(file: Setting) -> Window {
  contents = storage.read("{file}")
    else return Window { file, app: App.blank(), ownership: Ownership.of(none) }
  decoded = file_format.decode(contents)
  var app = App.new(decoded.assessment)

  // If the file was edited by hand, its report has to be brought up to date.
  app.saving = if decoded.is_up_to_date(contents, app.findings) { :saved } else { :pending }
  Window { file, app, ownership: Ownership.of(contents, decoded.last_report) }
}

// Runs the view, and then writes whatever is due.
pub fn Window.show(edit self) {
  view.show(edit @app)
  if @app.wants_text_report {
    reply = @write_report()
    @app.finish_text_report(reply)
    storage.record_report("{@file}", edit @ownership)
  }

  // After a failure the assessor can go on working, and the save is tried again.
  if @app.has_unsaved_changes() and ui.every("save", save_delay) {
    @save() catch e { @app.saving = :failed("{e}") }
  }
}

// Fails if there's a change that can't be saved.
pub fn Window.close(edit self) {
  if @app.has_unsaved_changes() { @save() }
  storage.record_report("{@file}", edit @ownership)
}

// Returns the assessor's work as a file of its own would hold it, with no record of a report.
pub fn Window.work(self) -> Text { file_format.encode(@app.assessment, @app.findings) }

fn Window.save(edit self) {
  claim before storage.replace_assessment(_, _, contents, _) {
    file_format.records(contents, old @app.assessment)
  }

  claim never uses files except [files.read, storage.replace_assessment]
  claim if succeeds {
    storage.replace_assessment returned _
  } else {
    @app.saving == old @app.saving
  }

  // This is the App's own claim, which encode needs.
  prove Findings.of(@app.assessment) returns fresh and identical(@app.findings.value, fresh)
  storage.save("{@file}", edit @ownership, @app.assessment, @app.findings)
  @app.saving = :saved
}

// A failure is only shown, since the assessor can go on working and press w again.
fn Window.write_report(edit self) -> Reply {
  claim before storage.replace_report(_, _, _, text) {
    text == text_report.write(old @app.assessment, old @app.findings)
      and storage.check_and_take_over_record returned _
  }

  claim never uses files except [files.read, storage.replace_report]
  claim (result is :report_written(_)) == (storage.replace_report returned _)

  name = @file.with_extension("txt") else return :report_failed("the assessment has no file name")
  text = text_report.write(@app.assessment, @app.findings)
  storage.save_report("{name}", "{@file}", edit @ownership, text) catch e {
    return :report_failed("{e}")
  }

  :report_written("{name}")
}
