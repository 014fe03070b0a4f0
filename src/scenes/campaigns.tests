// Adding, changing and listing campaigns and their folders.
import file_details
import server/scenarios {
  check_all_or_nothing, check_concurrent, read_file, run_command, write_file,
}
import ./setup/books { expect_refusal, output_of, with_campaigns }

test "campaigns are listed by name, with their folders' real paths" with scenarios {
  with_campaigns(() => {
    write_file("art/logo.svg", "")
    _ = output_of("campaign soda --folder art")
    _ = output_of("campaign boots --drop-folder /jobs/boots")
    expect output_of("campaigns") == """
      Campaign  Client  Folder
      boots     Stride
      soda      Fizz    /here/art
      soda      Fizz    /jobs/soda

      """
  })
}

test "a folder can be dropped by the same name that added it" with scenarios {
  with_campaigns(() => {
    before = output_of("campaigns")
    write_file("art/logo.svg", "")
    _ = output_of("campaign soda --folder art")
    _ = output_of("campaign soda --drop-folder art")
    expect output_of("campaigns") == before
  })
}

test "a folder can be dropped when the way to it is blocked" with scenarios {
  with_campaigns(() => {
    write_file("/jobs", "")
    _ = output_of("campaign soda --drop-folder /jobs/soda")
    expect not output_of("campaigns").contains("/jobs/soda")
  })
}

type Fate = kept | missing | under_a_file | forbidden | looped | linked_to_another

fn link(target: Path, at: Path) {
  scenarios.main_host().edit_disk((edit disk) => {
    with Fs, Disk, FileInfo, FileControl = edit disk { file_details.make_symlink(target, at) }
  })
}

test "a folder is dropped by its listed name, whatever has become of it" with scenarios {
  with_campaigns(() => {
    write_file("/art/logo.svg", "")
    _ = output_of("campaign soda --folder /art")
    match each(Fate.all) {
      :kept => write_file("/jobs/soda/can.blend", "")
      :missing => {}
      :under_a_file => write_file("/jobs", "")
      :forbidden => {
        write_file("/jobs/soda/can.blend", "")
        scenarios.main_host().edit_disk((edit disk) => disk.denied = ["/jobs", "/jobs/soda"])
      }
      :looped => link("/jobs", "/jobs")
      :linked_to_another => {
        write_file("/jobs/notes", "")
        link("/art", "/jobs/soda")
      }
    }

    _ = output_of("campaign soda --drop-folder /jobs/soda{each("", "/")}")
    expect output_of("campaigns").ends_with("/jobs/boots\nsoda      Fizz    /art\n")
  })
}

test "a change to a campaign that's refused changes nothing" with scenarios {
  with_campaigns(() => {
    before = output_of("campaigns")
    expect_refusal("campaign tea", "tea is new, so it needs a --client")
    expect_refusal(
      "campaign tea --client Leaf --folder /jobs/soda",
      "/jobs/soda already belongs to soda",
    )
    expect_refusal(
      "campaign soda --folder nowhere",
      "nowhere isn't the full path of a folder below /",
    )
    expect_refusal(
      "campaign soda --drop-folder /jobs/boots",
      "/jobs/boots isn't one of soda's folders",
    )
    expect run_command("books campaign {each("overhead", "a,b")} --client Leaf").exit_code == 2
    expect output_of("campaigns") == before
  })
}

test "a damaged list of campaigns isn't overwritten" with scenarios {
  with_campaigns(() => {
    write_file("books/campaigns.json", "[")
    expect run_command("books campaign tea --client Leaf").exit_code == 1
    expect read_file("books/campaigns.json") == "["
  })
}

test "two campaigns that ask for one folder at once can't both have it" with scenarios {
  with_campaigns(
    () => check_concurrent(
      "books campaign soda --folder /jobs/new",
      "books campaign boots --folder /jobs/new",
      reads: ["books campaigns"],
    )
  )
}

test "whatever fails, a campaign is added whole or not at all" with scenarios {
  with_campaigns(
    () => check_all_or_nothing("books campaign tea --client Leaf --folder /jobs/tea", reads: [
      "books campaigns",
    ])
  )
}
