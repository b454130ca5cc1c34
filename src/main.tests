// These tests run the real main on a simulated machine.
import server/scenarios { CommandResult, run_command, start_command, write_file }

const first_email = "From: Ann\n\nI paid $120 for the lamp.\n"
const second_email = "From: Bob\r\n\r\n> I paid $120\r\n> for the lamp.\r\nTrue.\r\n"
const separator = "From a@example.com Mon Jan  4 09:12:00 2027\n"

const trimmed = """
  #1 Ann
    I paid $120 for the lamp.

  #2 Bob
  = #1 Ann, 6 words: I paid $120 for the lamp.
    True.

  """

fn mailbox() -> Text { "{separator}{first_email}\n{separator}{second_email}" }

fn with_tool(scene: fn()) {
  scenarios.run(
    main,
    autostart: false,
    files: [
      ("thread", mailbox()[..]),
      ("1.eml", first_email),
      ("2.EML", second_email),
      ("case/ann.txt", "From: Bob\n\nI give up.\n"),
    ],
    scene,
  )
}

test "a thread is an mbox, standard input or a file for each message" with scenarios {
  with_tool(() => {
    expect run_command("thread") == CommandResult { stdout: trimmed }
    expect run_command("", input: mailbox()) == CommandResult { stdout: trimmed }
    expect run_command("--store 1 1.eml 2.EML") == CommandResult { stdout: trimmed }
    expect run_command("1.eml -", input: separator + second_email)
      == CommandResult { stdout: trimmed }
    expect run_command("", input: "") == CommandResult {}
  })
}

test "a text file is all body, whatever it begins with" with scenarios {
  with_tool(() => {
    expect run_command("case/ann.txt")
      == CommandResult { stdout: "#1 ann.txt\n  From: Bob\n\n  I give up.\n" }
  })
}

test "a misquotation in a UTF-16 text file is flagged" with scenarios {
  with_tool(() => {
    units = "\u{feff}> I paid $20 for the lamp.\r\nTrue.\r\n".to_utf16()
    write_file("bob.txt", units.flat_map(unit => unit.le_bytes()))
    expect run_command("1.eml bob.txt").stdout.lines()[3..] == [
      "#2 bob.txt",
      "! differs from #1 Ann",
      "!   quoted: I paid [[$20]] for the lamp.",
      "!   source: I paid [[$120]] for the lamp.",
      "  True.",
    ]
  })
}

test "a Content-Length field can't swallow the next message" with scenarios {
  rest = "Hi\n\n{separator}From: Bob\n\nHello\n"
  with_tool(() => {
    expect run_command("", input: "{separator}From: Ann\nContent-Length: {rest.size}\n\n{rest}")
      == CommandResult { stdout: "#1 Ann\n  Hi\n\n#2 Bob\n  Hello\n" }
  })
}

test "input that can't be read ends the run with 2" with scenarios {
  with_tool(() => {
    expect run_command("thread x") == CommandResult {
      exit_code: 2,
      stdout: trimmed,
      stderr: "trim-replies: \"x\": no such file or folder\n",
    }

    expect run_command("", input: first_email) == CommandResult {
      exit_code: 2,
      stderr: "trim-replies: - isn't an mbox, and isn't named .eml or .txt\n",
    }

    expect run_command("--store 0 thread").exit_code == 2
    expect run_command("--store 1048577 thread").exit_code == 2
  })
}

test "an e-mail's subject and attachment are printed, though the next file is missing"
    with scenarios {
  email = """
    From: Ann <ann@example.com>
    Subject: Photos
    Content-Type: multipart/mixed; boundary=b

    --b
    Content-Type: text/plain

    Here is the crack.
    --b
    Content-Type: image/jpeg; name=crack.jpg

    x
    --b--

    """

  with_tool(() => {
    write_file("photos.eml", email)
    expect run_command("photos.eml missing.eml") == CommandResult {
      exit_code: 2,
      stdout: "#1 Ann <ann@example.com> | Photos\n  Here is the crack.\n+ attachment: crack.jpg\n",
      stderr: "trim-replies: \"missing.eml\": no such file or folder\n",
    }
  })
}

test "a reader that goes away ends the tool with 141" with scenarios {
  with_tool(() => {
    process = start_command("thread")
    process.close_output()
    expect process.wait_for_exit(1m) == 141
  })
}
