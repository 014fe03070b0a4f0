// Printing an issued revision and its evidence.
import server/scenarios { read_file, run_command, write_file }
import /src/fixtures { minute }
import /src/journal
import ./setup/books { expect_refusal, output_of }
import ./setup/january {
  correct_stray, damage_second_minute, issue_january, issued_evidence, issued_statement,
  january_file, january_statement, lose_second_minute, revise_january, revision_file, with_january,
}

test "a first revision is the month's statement, with its number and any reason" with scenarios {
  with_january(() => {
    (full, stride) =
      (output_of(january_statement), output_of("{january_statement} --client Stride"))
    expect output_of("{january_statement} --present-campaigns") == full
    (option, row) = each(("", ""), ("--reason 'Fizz asked'", "Reason        Fizz asked\n"))
    _ = output_of("{issue_january} {option}")
    expect output_of(issued_statement(1)) == full.replace("\nCost", "\nRevision      1\n{row}Cost")
    expect output_of("{issued_statement(1)} --client Stride")
      == stride.replace("\nCost", "\nRevision      1\nCost")
    expect_refusal("{issued_statement(1)} --client Nobody", "there's no client called Nobody")
    number = each(0, 2)
    expect_refusal(issued_statement(number), "there's no revision {number} of 1970-01")
  })
}

test "a revision prints as issued when all else in the ledger is gone" with scenarios {
  with_january(() => {
    _ = output_of(issue_january)
    _ = output_of(correct_stray)
    _ = output_of(revise_january)
    command = "{issued_statement(2)} {each("", "--client Stride")}"
    printed = output_of(command)
    for file in [
      january_file,
      "books/campaigns.json",
      "books/1970-01/corrections.json",
      "{revision_file(1)}",
    ] {
      scenarios.remove_file(file)
    }

    expect output_of(command) == printed
  })
}

test "a revision can't be asked for on other terms" with scenarios {
  with_january(() => {
    _ = output_of(issue_january)
    option = each("--cost 1200.01", "--cpu-percent 70", "--present-campaigns")
    expect run_command("books {issued_statement(1)} {option}").exit_code == 2
    expect run_command("books {issued_evidence(1)} {option}").exit_code == 2
    expect run_command("books statement 1970-02").exit_code == 2
  })
}

test "a revision that was issued with damage stays incomplete after a repair" with scenarios {
  with_january(() => {
    measured = read_file(january_file) else ""
    damage_second_minute()
    _ = output_of("{issue_january} --as-found")
    expect run_command("books statement 1970-01").exit_code == 3
    write_file(january_file, measured)
    _ = output_of("{revise_january} --as-found")
    result = run_command("books {issued_statement(1)} {each("", "--client Fizz")}")
    expect result.exit_code == 3 and result.stdout.contains("\nINCOMPLETE ")
    expect not output_of(issued_statement(2)).contains("INCOMPLETE")
    expect [1, 2].map(number => run_command("books changes 1970-01 {number}").exit_code) == [3, 0]
  })
}

test "a revision's evidence keeps its own corrections and folders" with scenarios {
  with_january(() => {
    only = each("", "--campaign boots")
    uncorrected = output_of("evidence 1970-01 {only}")
    _ = output_of(correct_stray)
    corrected = output_of("evidence 1970-01 {only}")
    _ = output_of(issue_january)
    _ = output_of("withdraw 1970-01 1 --reason undone")
    _ = output_of("campaign boots --drop-folder /jobs/boots")
    _ = output_of("campaign tea --client Leaf")
    expect output_of("{issued_evidence(1)} {only}") == corrected
    expect output_of("evidence 1970-01 {only}") == uncorrected
    expect not output_of("evidence 1970-01 {only} --present-campaigns").contains("boots")
    expect_refusal("{issued_evidence(1)} --campaign tea", "there's no campaign called tea")
    expect_refusal(issued_evidence(2), "there's no revision 2 of 1970-01")
  })
}

type Mishap = damaged | cut_short | added_to | moved_in_part | removed

test "a revision has no evidence once its measurements have changed" with scenarios {
  with_january(() => {
    _ = output_of(issue_january)
    next_day_file = "books/1970-01/1970-01-02.samples"
    match each(Mishap.all) {
      :damaged => damage_second_minute()
      :cut_short => lose_second_minute()
      :added_to => {
        var writer = journal.Writer.new()
        write_file(next_day_file, writer.line(minute(1500, [])))
      }
      :moved_in_part => {
        write_file(next_day_file, "{(read_file(january_file) else "").lines()[1]}\n")
        lose_second_minute()
      }
      :removed => scenarios.remove_file(january_file)
    }

    result = run_command("books {issued_evidence(1)}")
    expect result.exit_code == 1 and result.stdout == ""
  })
}

test "a revision that was issued with damage has evidence, and reports the damage" with scenarios {
  with_january(() => {
    damage_second_minute()
    found = run_command("books evidence 1970-01")
    _ = output_of("{issue_january} --as-found")
    expect found.exit_code == 3 and run_command("books {issued_evidence(1)}") == found
  })
}
