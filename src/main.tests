// What holds for all the commands. The tests of each subject are in scenes/.
import server/scenarios { read_file, run_command, start_command }
import ./scenes/setup/books { output_of }
import ./scenes/setup/january {
  correct_stray, issue_january, issued_evidence, issued_statement, january_file, january_statement,
  revise_january, with_january,
}
import ./scenes/setup/march { blender, show_only }

test "no command but the recorder writes a file of measurements" with scenarios {
  with_january(() => {
    measured = read_file(january_file)
    for command in [
      correct_stray,
      "withdraw 1970-01 1 --reason undone",
      "campaign boots --folder /home/ann",
      "campaigns",
      january_statement,
      "evidence 1970-01",
      issue_january,
      revise_january,
      issued_statement(1),
      issued_evidence(1),
      "changes 1970-01 2",
    ] {
      _ = output_of(command)
    }

    expect read_file(january_file) == measured
    scenarios.main_host().edit_disk((edit disk) => {
      expect disk.files.keys().count(path => path.ends_with(".samples")) == 1
    })
  })
}

const single_options: List<(Text, List<Text>)> = [
  ("campaign tea", ["--client Leaf"]),
  ("record blender", ["--every 1s", "--count 1"]),
  ("statement 1970-01", ["--cost 1", "--cpu-percent 5", "--client Fizz"]),
  ("statement 1970-01", ["--revision 1"]),
  ("evidence 1970-01", ["--campaign soda", "--revision 1"]),
  (
    "correct 1970-01 --to boots",
    [
      "--process 2@100",
      "--application blender",
      "--tag soda",
      "--from 1970-01-01T00:00:00Z",
      "--until 1970-01-02T00:00:00Z",
      "--reason slip",
    ],
  ),
  ("withdraw 1970-01 1", ["--reason undone"]),
  ("issue 1970-01", ["--cost 1", "--cpu-percent 5", "--reason late"]),
]

fn all_files() -> Map<Text, List<u8>> { scenarios.main_host().edit_disk((edit disk) => disk.files) }

test "an option that takes one value can't be repeated" with scenarios {
  with_january(() => {
    show_only([blender(0)])
    _ = output_of(correct_stray)
    _ = output_of(issue_january)
    before = all_files()
    (command, options) = each(single_options)
    repeated = each(options)
    result =
      run_command("books {command} {options.join(" ")} {repeated.replace(" ", each(" ", "="))}")
    expect result.exit_code == 2 and result.stdout == ""
    expect result.stderr.contains("{repeated.cut(' ').0} was given twice")
    expect all_files() == before
  })
}

test "folders and targets add up, and a flag may be repeated" with scenarios {
  with_january(() => {
    before = output_of("campaigns")
    _ = output_of("campaign soda --folder /a --folder /b")
    _ = output_of("campaign soda --drop-folder /a --drop-folder /b")
    expect output_of("campaigns") == before
    _ = output_of("{correct_stray} --to soda")
    expect output_of(january_statement).contains("process 5@100 to boots, soda\n")
    command = each(january_statement, "evidence 1970-01", "{issue_january} --as-found --as-found")
    _ = output_of("{command} --present-campaigns --present-campaigns")
  })
}

test "any command that has saved succeeds, and says what it would have, if its output is lost"
    with scenarios {
  with_january(() => {
    show_only([blender(0)])
    _ = output_of(correct_stray)
    before = all_files()
    (command, message) = each(
      ("campaign tea --client Leaf", ""),
      ("record blender --count 1", "machine-time: recording every 10s\n"),
      ("withdraw 1970-01 1 --reason undone", ""),
      (correct_stray, "Saved correction #2 of 1970-01.\n"),
      (issue_january, "Issued revision 1 of 1970-01.\n"),
    )

    running = start_command("books {command}")
    running.close_output()
    expect running.wait_for_exit(1m) == 0
    expect running.stderr() == message and all_files() != before
  })
}
