// The statement and the evidence of a month that hasn't been issued.
import codec
import csv
import sha256
import server/scenarios { read_file, run_command, write_file }
import /src/printed_statement { total_in }
import ./setup/books { expect_refusal, output_of }
import ./setup/january { january_file, january_statement, with_january }

test "a statement has each share, and the evidence behind it" with scenarios {
  with_january(() => {
    expect output_of(january_statement) == """
      Machine time for 1970-01 (UTC)

      Cost          1,200.01
        Processor   840.00 (70%) for 120.00 CPU seconds
        Memory      360.01 for 120.00 MiB-hours
      Measured      0.03 of 744 hours, in 2 intervals
      Measurements  SHA-256 {codec.hex(sha256.sha256(read_file(january_file) else ""))}

      Campaign  Client  CPU seconds  MiB-hours  Processor  Memory     Total
      soda      Fizz          30.00      30.00     210.00   90.00    300.00
      boots     Stride         6.00       6.00      42.00   18.00     60.00
      overhead                84.00      84.00     588.00  252.01    840.01
      Total                  120.00     120.00     840.00  360.01  1,200.01

      Evidence for soda
        CPU seconds  MiB-hours  Share  Application  Evidence
              12.00      12.00    all  blender      tag: soda
              12.00      12.00    all  blender      parent: blender, by tag soda
               6.00       6.00    1/2  ffmpeg       open files: /jobs/soda

      Evidence for boots
        CPU seconds  MiB-hours  Share  Application  Evidence
               6.00       6.00    1/2  ffmpeg       open files: /jobs/boots

      Evidence for overhead
        CPU seconds  MiB-hours  Share  Application  Evidence
              12.00      12.00    all  blender      no evidence
              72.00      72.00    all               the rest of the machine

      """
  })
}

const two_minutes = "1970-01-01T00:00:00.000Z,1970-01-01T00:02:00.000Z"

test "the evidence has a row for each stake in each span" with scenarios {
  with_january(() => {
    write_file("books/1970-01/copy of 1970-01-01.samples", read_file(january_file) else "")
    expected = """
      campaign,application,process,name,from,until,basis,source,detail,shared_by,cpu_seconds,memory_kib_seconds
      soda,blender,2@100,blender,{two_minutes},tag,soda,,1,12.000000,44236800
      soda,blender,3@100,denoise,{two_minutes},parent,"blender, by tag soda",process 2@100,1,12.000000,44236800
      boots,ffmpeg,4@100,ffmpeg,{two_minutes},open files,/jobs/boots,/jobs/boots/heel.mov,2,6.000000,22118400
      soda,ffmpeg,4@100,ffmpeg,{two_minutes},open files,/jobs/soda,/jobs/soda/can.mov,2,6.000000,22118400
      overhead,blender,5@100,blender,{two_minutes},no evidence,,/home/ann,1,12.000000,44236800

      """
    expect csv.rows(output_of("evidence 1970-01"), ',') == csv.rows(expected, ',')
    expect not output_of("evidence 1970-01 --campaign boots").contains("soda")
    expect_refusal("evidence 1970-01 --campaign sdoa", "there's no campaign called sdoa")
    expect_refusal("evidence 1970-02", "nothing was recorded in 1970-02")
  })
}

test "the order in which campaigns were added makes no difference" with scenarios {
  with_january(() => {
    before = output_of(january_statement)
    scenarios.remove_file("books/campaigns.json")
    _ = output_of("campaign boots --client Stride --folder /jobs/boots")
    _ = output_of("campaign soda --client Fizz --folder /jobs/soda")
    expect output_of(january_statement) == before
  })
}

test "a folder that's added later counts for what was already recorded" with scenarios {
  with_january(() => {
    _ = output_of("campaign boots --folder /home/ann")
    expect total_in(output_of(january_statement), "boots") == "180.00"
  })
}

test "the processor's part of the cost is the percentage that was given" with scenarios {
  with_january(() => {
    printed = output_of("{january_statement} --cpu-percent 25")
    expect printed.contains(
      "soda      Fizz          30.00      30.00      75.00  225.00    300.00\n"
    )
  })
}

test "a cost has to be a whole number of cents, and a percentage at most 100" with scenarios {
  with_january(() => {
    options = each("", "--cost -1", "--cost 1.005", "--cost ten", "--cost 1 --cpu-percent 101")
    expect run_command("books statement 1970-01 {options}").exit_code == 2
  })
}
