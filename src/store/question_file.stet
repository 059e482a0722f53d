// The file that counts the questions asked. It's the only one that a reader changes.
part of store

const questions_name = "questions"

pub fn Store.questions(self) -> Questions {
  saved = @home.read_unless_missing(questions_name) else return Questions {}
  questions_in(saved)
}

// Readers share the store's lock, so they need `io.update` to take turns at this file, and that
// only works by a path. If the store has been replaced, the question is counted in the new one,
// which can sway the choice of its summaries but harms no report.
pub fn Store.record_question(self, months: [YearMonth], needed: Shape) {
  io.update("{@home.path}/{questions_name}", contents => {
    var asked = if contents is some(saved) { questions_in(saved) } else { Questions {} }
    asked.record(months, needed)
    with_checksum(asked)
  }) catch io.Error(e) {
    fail Problem.disk(e)
  }
}

fn questions_in(saved: [u8]) -> Questions {
  checked<Questions>(saved) else fail Problem.damaged_questions
}
