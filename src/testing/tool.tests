// Helpers for tests that run the command itself, on a simulated machine.
import server/scenarios { CommandResult, read_file, run_command }
import ../main { with_tip }
import ./samples { Outcome, group }

// Runs the command on the tip that `with_tip` wrote, and checks its exit code. It writes OUT.eml
// and OUT.txt, so each run in a test needs its own `out`.
pub fn tipscrub(options: Str = "", exit_code: u8, out: Str = "clean") -> Outcome {
  expect run_command("tip -o {out}.eml -r {out}.txt {options}").exit_code == exit_code
  (some(message), some(report)) =
    (read_file("{out}.eml"), read_file("{out}.txt")) else panic("no files")
  Outcome { message: copy message.bytes, report, needs_action: exit_code == 1 }
}

// Runs the command with no options, and checks its exit code and one section of its review list.
pub fn expect_review(tip: Str, exit_code: u8, title: Str, items: List<Text>) {
  with_tip(tip, () => { expect tipscrub(exit_code: exit_code).items(title) == items })
}

// Checks that these options are an error with this message, and that nothing is written.
pub fn expect_refused(tip: Str, options: Str, complaint: Str) {
  with_tip(tip, () => {
    expect run_command("tip -o out -r list {options}")
      == CommandResult { exit_code: 2, stderr: "tipscrub: {complaint}\n" }
    expect read_file("out") is none and read_file("list") is none
  })
}

pub const tip_header = """
  Received: from pc7 ([203.0.113.7]) by mx.paper.example
  From: Jane Doe <jdoe@acme.example>
  To: tips@paper.example
  Date: Tue, 5 Jan 2027 09:14:00 -0500
  Subject: tip

  """

pub const with_copy = "Cc: Maria Santos <ms@acme.example>\n{tip_header}"

pub const with_forward = tip_header + group("mixed", "BB", [
  "\nPat Boss gave the order.",
  "Content-Type: message/rfc822\n\nFrom: Pat Boss <pboss@acme.example>\nSubject: samples\n\nReport 41.",
])

pub fn with_text_file(name: Str, contents: Str) -> Text {
  file = "Content-Type: text/plain\nContent-Disposition: attachment; filename=\"{name}\"\n"
  tip_header + group("mixed", "BB", ["\nIt's attached.", "{file}\n{contents}"])
}

pub fn attached(media_type: Str, name: Str, base64: Str) -> Text {
  "Content-Type: {media_type}\nContent-Disposition: attachment; filename=\"{name}\"\n"
    + "Content-Transfer-Encoding: base64\n\n{base64}\n"
}
