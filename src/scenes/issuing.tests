// When a month can be issued, and that a revision is saved whole or not at all.
import server/scenarios {
  CommandResult, check_all_or_nothing, check_concurrent, read_file, run_command, wait, write_file,
}
import /src/printed_statement { total_in }
import ./setup/books { expect_refusal, output_of, with_campaigns }
import ./setup/january {
  correct_stray, damage_second_minute, issue_january, issued_evidence, issued_statement,
  january_statement, lose_second_minute, revise_january, revision_file, with_january,
}
import ./setup/march { first_day_file }

test "revisions count from 1, and each after the first needs a reason" with scenarios {
  with_january(() => {
    expect run_command("books issue 1970-01")
      == CommandResult { exit_code: 2, stderr: "machine-time: --cost is needed (see --help)\n" }
    expect output_of(issue_january) == "Issued revision 1 of 1970-01.\n"
    expect_refusal(issue_january, "1970-01 has been issued, so a revision needs a --reason")
    expect run_command("books issue 1970-01 --reason ' '").exit_code == 2
    for stray in ["copy of 1.revision", "07.revision", "7.revision.bak", "0.revision"] {
      write_file("books/issued/1970-01/{stray}", "")
    }

    for number in 2..=11 {
      expect output_of(revise_january) == "Issued revision {number} of 1970-01.\n"
    }
  })
}

test "a month isn't issued until it has ended" with scenarios {
  with_campaigns(() => {
    write_file(first_day_file, "")
    issue = "issue 2027-03 --cost 1 --as-found"
    wait(30 * 24h + 14h + 59m)
    expect_refusal(issue, "2027-03 hasn't ended in UTC")
    wait(1m)
    expect output_of(issue) == "Issued revision 1 of 2027-03.\n"
  })
}

test "a month that has no statement isn't issued" with scenarios {
  with_january(() => {
    expect_refusal("issue 1970-02 --cost 1 --as-found", "nothing was recorded in 1970-02")
    _ = output_of(correct_stray)
    (file, contents) =
      each(("books/1970-01/corrections.json", "["), ("books/campaigns.json", "\{}"))
    write_file(file, contents)
    expect run_command("books {issue_january} --as-found").exit_code == 1
    expect read_file(revision_file(1)) is none
  })
}

test "a mistake in the command is reported before trouble with the month's files" with scenarios {
  with_january(() => {
    expect_refusal("statement 1970-02 --cost 1 --client Nobody", "there's no client called Nobody")
    _ = output_of(issue_january)
    write_file("books/campaigns.json", "[")
    expect run_command("books {each("statement", "issue")} 2027-03").exit_code == 2
    expect_refusal("issue 2027-03 --cost 1", "2027-03 hasn't ended in UTC")
    expect_refusal(issue_january, "1970-01 has been issued, so a revision needs a --reason")
  })
}

test "measurements that are damaged are only issued as found, each time" with scenarios {
  with_january(() => {
    damage_second_minute()
    for number in 1..=2 {
      issue = "{issue_january} --reason late"
      expect_refusal(issue, "some measurements are damaged; --as-found issues it without them")
      expect output_of("{issue} --as-found") == "Issued revision {number} of 1970-01.\n"
    }
  })
}

test "measurements that aren't the latest revision's are only issued as found" with scenarios {
  with_january(() => {
    _ = output_of(issue_january)
    lose_second_minute()
    expect_refusal(
      revise_january,
      "the measurements have changed since revision 1; --as-found accepts that",
    )
    expect output_of("{revise_january} --as-found") == "Issued revision 2 of 1970-01.\n"
    expect output_of(revise_january) == "Issued revision 3 of 1970-01.\n"
  })
}

test "there's no draft or next revision while the latest is damaged" with scenarios {
  with_january(() => {
    _ = output_of(issue_january)
    _ = output_of(revise_january)
    (first, second) = (read_file(revision_file(1)) else "", read_file(revision_file(2)) else "")
    write_file(revision_file(2), each("", first, second.replace("60.00", "50.00")))
    for command in [
      issued_statement(2),
      issued_evidence(2),
      "changes 1970-01 2",
      "{january_statement} --present-campaigns",
      "evidence 1970-01 --present-campaigns",
      "{issue_january} --reason late --as-found --present-campaigns",
    ] {
      expect_refusal(command, "revision 2 of 1970-01 is damaged")
    }

    expect total_in(output_of(issued_statement(1)), "boots") == "60.00"

    // Damage to an earlier one stops nothing else.
    write_file(revision_file(2), second)
    write_file(revision_file(1), "")
    expect output_of(revise_january) == "Issued revision 3 of 1970-01.\n"
  })
}

fn january_revisions() -> List<Text> {
  [1, 2, 3].flat_map(number => [
    "books {issued_statement(number)}",
    "books changes 1970-01 {number}",
  ]) + ["books evidence 1970-01", "books {january_statement}"]
}

test "two first issues at once make one revision" with scenarios {
  with_january(() => {
    check_concurrent("books {issue_january}", "books issue 1970-01 --cost 5", january_revisions())
  })
}

test "a revision is made before or after another command, and never amid it" with scenarios {
  set_time_limit(120s)
  with_january(() => {
    _ = output_of(issue_january)
    other = each(
      "issue 1970-01 --cost 5 --reason cheap",
      "statement 1970-01",
      correct_stray,
      "campaign boots --client Heel",
    )

    check_concurrent(
      "books {revise_january} --present-campaigns",
      "books {other}",
      january_revisions(),
    )
  })
}

test "whatever fails, a revision is issued whole or not at all" with scenarios {
  set_time_limit(120s)
  with_january(() => {
    if each(false, true) { _ = output_of("issue 1970-01 --cost 5") }
    check_all_or_nothing("books {issue_january} --reason late", reads: january_revisions())
  })
}
