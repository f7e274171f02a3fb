// Checks the files that the command writes, and its exit codes.
import sim
import tasks
import server/scenarios { CommandResult, read_file, run_command }

const command = "tip --out out --review list"

// The tests in src/command/ start here, since only this file can name `main`.
pub fn with_tip(tip: Str, scene: fn()) {
  files: List<(Str, [u8])> = [("tip", tip.bytes)]
  scenarios.run(main, autostart: false, files: files, scene)
}

fn with_files(scene: fn()) {
  files: List<(Str, [u8])> = [
    ("tip", "From: jane@acme.example\nSubject: Audit\n\nSee page 3.\n".bytes),
    ("broken", "not mail\n".bytes),
    ("signed", "From: jane@acme.example\n\nWrite to jane@acme.example.\n".bytes),
    ("pasted", "Subject: Fwd\n\nFrom: Jane\n".bytes),
    ("mine", "my edits".bytes),
  ]
  scenarios.run(main, autostart: false, files: files, scene)
}

test "a tip becomes a message and a review list" with scenarios {
  with_files(() => {
    expect run_command(command)
      == CommandResult { stderr: "tipscrub: read the review list before you share the message\n" }
    expect read_file("out") is some(message) and message.ends_with("\r\n\r\nSee page 3.\r\n")
    expect read_file("list") is some(list) and list.starts_with("REVIEW LIST\n")
  })
}

test "the exit code is 1 when there's something to act on" with scenarios {
  (tip, item) = each(
    ("broken", "Part 1: its header is malformed."),
    ("signed", "Part 1, line 1: \"jane@acme.example\""),
    ("pasted", "Part 1, line 1: what looks like a pasted header."),
  )
  with_files(() => {
    stderr = "tipscrub: the review list has items to act on before you share the message\n"
    expect run_command("{tip} -o out -r list") == CommandResult { exit_code: 1, stderr }
    expect read_file("out") is not none
    expect read_file("list") is some(list) and list.contains(item)
  })
}

test "an error overwrites nothing, and leaves nothing behind" with scenarios {
  (arguments, complaint) = each(
    ("missing -o out -r list", "no such file"),
    ("tip -o out", "--review"),
    ("tip -o mine -r list", "exists"),
    ("tip -o out -r mine", "exists"),
    ("mine -o mine -r list", "exists"),
    ("tip -o out -r ./out", "exists"),
    ("tip -o nowhere/out -r list", "no such file"),
  )
  with_files(() => {
    outcome = run_command(arguments)
    expect outcome.exit_code == 2 and outcome.stderr.contains(complaint)
    expect read_file("mine") == "my edits"
      and read_file("out") is none
      and read_file("list") is none
  })
}

test "whatever fails, there's no message without its review list" with scenarios {
  with_files(() => {
    simulate(() => { _ = run_command(command) })
    if read_file("out") is some(message) {
      expect message.ends_with("See page 3.\r\n")
      expect read_file("list") is some(list) and list.ends_with("it's unknown.\n")
    }
  })
}

test "of two runs with the same outputs, one writes both and the other neither" with scenarios {
  with_files(() => {
    commands: List<Text> = [command, "broken -o out -r list"]
    var codes = List<Int>()
    simulate(only: [], () => {
      codes = tasks.map(commands, line => Int(run_command(line).exit_code))
    })

    expect codes == [0, 2] or codes == [2, 1]
    expect read_file("out") is some(message) and message.contains("malformed") == (codes[0] == 2)
    expect read_file("list") is some(list) and list.contains("malformed") == (codes[0] == 2)
  })
}
