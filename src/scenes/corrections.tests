// Making and withdrawing corrections.
import csv
import server/scenarios {
  check_all_or_nothing, check_concurrent, read_file, run_command, write_file,
}
import /src/printed_statement { total_in }
import ./setup/books { expect_refusal, output_of }
import ./setup/january { correct_stray, january_file, january_statement, with_january }

test "a correction changes the shares, and not the measurements or anyone else's share"
    with scenarios {
  with_january(() => {
    measured = read_file(january_file)
    expect output_of(correct_stray) == "Saved correction #1 of 1970-01.\n"
    printed = output_of(january_statement)
    expect total_in(printed, "boots") == "180.00" and total_in(printed, "soda") == "300.00"
    expect total_in(printed, "overhead") == "720.01" and printed.contains("correction: #1")
    expect printed.ends_with("  #1  process 5@100 to boots\n      made on 2027-03-01: pitch\n")
    expect read_file(january_file) == measured
  })
}

test "withdrawing a correction brings back the old statement, with a note of both" with scenarios {
  with_january(() => {
    before = output_of(january_statement)
    _ = output_of("correct 1970-01 --tag soda --to boots --to overhead --to boots --reason slip")
    expect total_in(output_of(january_statement), "boots") == "180.00"
    _ = output_of("withdraw 1970-01 1 --reason undone")
    after = output_of(january_statement)
    expect after.starts_with(before) and after.ends_with("withdrawn on 2027-03-01: undone\n")
    expect_refusal("withdraw 1970-01 1 --reason again", "correction 1 was already withdrawn")
    expect_refusal("withdraw 1970-01 2 --reason why", "there's no correction 2")
  })
}

test "a correction can be limited to part of a process's life" with scenarios {
  with_january(() => {
    _ = output_of("{correct_stray} {each("--from", "--until")} 1970-01-01T01:01:00+01:00")
    expect total_in(output_of(january_statement), "boots") == "120.00"
  })
}

test "a correction of one application moves only its use, in the evidence too" with scenarios {
  with_january(() => {
    _ = output_of("correct 1970-01 --application ffmpeg --to boots --reason theirs")
    printed = output_of(january_statement)
    expect total_in(printed, "boots") == "120.00" and total_in(printed, "soda") == "240.00"
    rows = csv.rows(output_of("evidence 1970-01 --campaign boots"), ',')[1..]
    expect rows.map(row => "{row[2]} {row[6]} {row[7]} {row[8]}: {row[10]}")
      == ["4@100 correction #1 theirs: 12.000000"]
  })
}

test "a correction that names no campaign, or matches nothing, isn't saved" with scenarios {
  with_january(() => {
    expect_refusal("{correct_stray} --to sdoa", "there's no campaign called sdoa")
    expect_refusal(
      "{correct_stray} --from 1970-01-01T00:02:00Z",
      "nothing recorded in 1970-01 matches process 5@100, from 1970-01-01T00:02:00.000Z",
    )
    expect run_command("books correct 1970-01 --to boots --reason all").exit_code == 2
    expect run_command("books correct 1970-01 --tag soda --reason none").exit_code == 2
    expect read_file("books/1970-01/corrections.json") is none
  })
}

test "there's no statement if the corrections are damaged, or their campaign is gone"
    with scenarios {
  with_january(() => {
    _ = output_of(correct_stray)
    (file, contents) =
      each(("books/1970-01/corrections.json", "["), ("books/campaigns.json", "\{}"))
    write_file(file, contents)
    result = run_command("books {january_statement}")
    expect result.exit_code == 1 and result.stdout == ""
  })
}

test "two corrections at once are both kept" with scenarios {
  with_january(
    () => check_concurrent(
      "books {correct_stray}",
      "books correct 1970-01 --application blender --to soda --reason all",
      reads: ["books {january_statement}"],
    )
  )
}

test "whatever fails, a correction is saved whole or not at all" with scenarios {
  with_january(() => check_all_or_nothing("books {correct_stray}", reads: [
    "books {january_statement}",
  ]))
}
