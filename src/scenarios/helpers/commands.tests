// Helpers that run commands on the store in the folder db, and read what they print.
import server/scenarios { CommandResult, run_command, start_command, write_file }
import ../../model { SampleMonth }

// Runs a command that has to succeed with no warning.
pub fn output(command: Str) -> Text {
  outcome = run_command(command)
  expect outcome.stderr == "" and outcome.exit_code == 0
  outcome.stdout
}

// Starts a command, and gives it time to finish or to start waiting.
pub fn start_and_pause(command: Str) -> scenarios.HostProcess {
  process = start_command(command)
  _ = process.wait_for_exit(1s)
  process
}

pub fn failure(exit_code: u8, message: Str) -> CommandResult {
  CommandResult { exit_code, stderr: "presum: {message}\n" }
}

pub fn no_such_place() -> CommandResult {
  failure(1, "no facility was listed in that place at that time")
}

pub fn would_lose(facility_names: Str) -> CommandResult {
  problem = "the list leaves out facilities that have reported: {facility_names}"
  failure(1, "{problem}. Withdraw their reports first")
}

pub const list_header = "region,district,facility"
pub const report_header = "facility,item,count"

pub fn write_reports(path: Str, rows: Str, header: Str = report_header) {
  write_file(path, "{header}\n{rows}")
}

// Writes these rows to sent.csv, and returns the command that resubmits them. Given a list of
// facilities, the command seals the month with them instead.
pub fn sending(
  month: Str,
  rows: Str,
  seal_with: Text? = none,
  header: Str = report_header,
) -> Text {
  write_reports("sent.csv", rows, header)
  list = seal_with else return "db resubmit {month} sent.csv"
  write_file("list.csv", list)
  "db seal {month} --facilities list.csv sent.csv"
}

// Runs that command, which has to succeed.
pub fn send(month: Str, rows: Str, seal_with: Text? = none, header: Str = report_header) -> Text {
  output(sending(month, rows, seal_with, header))
}

// The list to seal a month with, unless it's already sealed.
pub fn list_if_new(month: SampleMonth, is_sealed: Bool) -> Text? {
  if is_sealed { none } else { model.facilities_csv(month.clinics) }
}

// Writes this list to right.csv, and returns the command that gives it to January.
pub fn relisting(list: Str) -> Text {
  write_file("right.csv", list)
  "db relist 2026-01 --facilities right.csv"
}

pub const every_report = "db total 2026-01 --by facility --by item"

// Returns a question's totals, without the header.
pub fn totals(question: Str) -> List<Text> {
  output("db total {question}").lines()[1..].map(line => copy line)
}

// The names of the files that a question reads.
pub fn files_read(question: Str) -> List<Text> {
  words = run_command("db total {question} --explain").stderr.words()
  words.filter(word => word.starts_with("2026-")).map(word => copy word)
}

pub fn is_sealed(month: SampleMonth) -> Bool { output("db status").contains("{month.text} batch") }

// The summaries that the catalog lists, as in "2026-01 summary by region".
pub fn summaries() -> List<Text> {
  lines = output("db status").lines().filter(line => line.contains("summary by"))
  lines.map(line => copy line.cut(':').0)
}

// The lines of `status` that count questions, sorted.
pub fn question_counts() -> List<Text> {
  output("db status").lines().filter(line => line.contains("asked")).map(line => copy line).sorted()
}
