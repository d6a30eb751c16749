// The tests of the README's example, of `init`, `feed` and `withdraw`, and of commands that run at
// once. They run the real main on a simulated machine.
import sim
import server/scenarios {
  CommandResult, check_all_or_nothing, check_concurrent, count_files_containing, main_host,
  power_loss, read_file, read_file_bytes, remove_file, run_command, write_file,
}
import ./helpers { failure, output_of, report_of, with_tool, write_old_sample }

with scenarios

test "the README's example" {
  log = """
    event,trial,participant,data
    trial,1,41,task=stroop response_ms=512
    trial,2,42,task=stroop response_ms=478
    trial,3,43,task=flanker response_ms=630
    trial,4,41,task=flanker response_ms=555
    withdrawal,,41,
    trial,5,44,task=n-back response_ms=701
    trial,6,42,task=n-back response_ms=664
    trial,7,43,task=stroop response_ms=493

    """
  with_tool(() => {
    write_file("day1.csv", log)
    expect output_of("init trials --size 4 --seed 7") == ""
    _ = output_of("ingest trials day1.csv")
    _ = output_of("withdraw trials 42")
    expect output_of("export trials") == """
      trial,participant,data
      5,44,task=n-back response_ms=701
      3,43,task=flanker response_ms=630
      7,43,task=stroop response_ms=493

      """
  })
}

// This pins the random numbers, on which a sample that's already on disk depends.
test "two feeds and a withdrawal" {
  with_tool(() => {
    expect output_of("init trials --size 5 --seed 7") == ""
    _ = output_of("feed trials --until 100 --active 3")
    expect output_of("withdraw trials 3") == """
      size 5
      seed 7
      arrivals 100
      refused 0
      withdrawals 1
      population 69
      sampled 3
      unpaired 31

      """

    _ = output_of("feed trials --until 200 --active 3 --withdraw-every 90")
    expect output_of("export trials") == """
      trial,participant,data
      174,8,task=go-no-go response_ms=604 answer=right
      131,8,task=n-back response_ms=697 answer=right
      97,4,task=stroop response_ms=605 answer=right
      76,4,task=go-no-go response_ms=509 answer=right
      21,2,task=flanker response_ms=779 answer=right

      """
    expect output_of("export trials --limit 1")
      == "trial,participant,data\n131,8,task=n-back response_ms=697 answer=right\n"
    expect output_of("export trials --limit 3") == """
      trial,participant,data
      174,8,task=go-no-go response_ms=604 answer=right
      131,8,task=n-back response_ms=697 answer=right
      97,4,task=stroop response_ms=605 answer=right

      """
  })
}

test "a folder from the first version exports what it did, and can be fed further" {
  with_tool(() => {
    write_old_sample("s")
    expect output_of("export s") == """
      trial,participant,data
      153,7,task=go-no-go response_ms=542 answer=right
      189,8,task=stroop response_ms=345 answer=right
      166,7,task=n-back response_ms=645 answer=right
      97,4,task=n-back response_ms=489 answer=right
      158,7,task=flanker response_ms=705 answer=right

      """
    expect output_of("export s --limit 2") == """
      trial,participant,data
      189,8,task=stroop response_ms=345 answer=right
      166,7,task=n-back response_ms=645 answer=right

      """

    _ = output_of("withdraw s 7")
    status = output_of("feed s --until 400 --active 1").lines()
    expect ["arrivals 400", "refused 0", "sampled 5", "unpaired 0"].all(line => status.has(line))
    expect not output_of("export s").contains(",7,")
  })
}

test "a withdrawal is final, and doesn't reach an earlier export" {
  with_tool(() => {
    _ = output_of("init b --size 60 --seed 7")
    expect output_of("feed b --until 50 --active 1")
      == "size 60\nseed 7\narrivals 50\n"
        + "refused 0\nwithdrawals 0\npopulation 50\nsampled 50\nunpaired 0\n"
    earlier = output_of("export b")
    _ = output_of("export b --out earlier.csv")

    expect output_of("withdraw b 1")
      == "size 60\nseed 7\narrivals 50\n"
        + "refused 0\nwithdrawals 1\npopulation 25\nsampled 25\nunpaired 25\n"
    expect run_command("withdraw b 3") == CommandResult {
      stdout: "size 60\nseed 7\narrivals 50\n"
        + "refused 0\nwithdrawals 2\npopulation 25\nsampled 25\nunpaired 25\n",
      stderr: "sample: participant 3 has no trials; check the number\n",
    }

    expect output_of("feed b --until 150 --active 1 --batch 7")
      == "size 60\nseed 7\narrivals 150\n"
        + "refused 25\nwithdrawals 2\npopulation 100\nsampled 60\nunpaired 0\n"
    expect read_file("earlier.csv") == earlier
  })
}

test "a withdrawal that takes no trial succeeds, with a warning" {
  with_tool(() => {
    _ = output_of("init m --size 5 --seed 7")
    start = "size 5\nseed 7\narrivals 50\nrefused 0\n"
    expect output_of("feed m --until 50 --active 1")
      == start + "withdrawals 0\npopulation 50\nsampled 5\nunpaired 0\n"

    one = start + "withdrawals 1\npopulation 50\nsampled 5\nunpaired 0\n"
    two = start + "withdrawals 2\npopulation 25\nsampled 2\nunpaired 25\n"
    for (participant, stdout, stderr) in [
      (21, one, "sample: participant 21 has no trials; check the number\n"),
      (21, one, "sample: participant 21 has already withdrawn\n"),
      (1, two, ""),
      (1, two, "sample: participant 1 has already withdrawn\n"),
    ] {
      expect run_command("withdraw m {participant}") == CommandResult { stdout, stderr }
    }

    expect output_of("feed m --until 100 --active 20")
      == "size 5\nseed 7\narrivals 100\n"
        + "refused 3\nwithdrawals 2\npopulation 72\nsampled 5\nunpaired 0\n"
    expect output_of("export m") == """
      trial,participant,data
      64,18,task=flanker response_ms=602 answer=right
      97,5,task=stroop response_ms=605 answer=right
      34,2,task=flanker response_ms=532 answer=right
      39,2,task=n-back response_ms=463 answer=right
      81,14,task=stroop response_ms=531 answer=wrong

      """
  })
}

test "there's no warning for trials that weren't sampled, or for a withdrawal in a feed" {
  with_tool(() => {
    _ = output_of("init s --size 1")
    _ = output_of("feed s --until 50 --active 1")  // Only one of the two has a trial in the sample.
    for participant in [1, 2] { _ = output_of("withdraw s {participant}") }
    _ = output_of("feed s --until 70 --active 5 --withdraw-every 1")
  })
}

test "a withdrawal reaches a participant whose number is huge" {
  with_tool(() => {
    _ = output_of("init s --size 3")
    _ = output_of("feed s --until 3 --active {1 << 56}")
    before = output_of("export s")
    participant = before.lines()[3].split(',').get(1) else panic("a row has three columns")
    _ = output_of("withdraw s {participant}")
    expect output_of("export s").lines()[..] == before.lines()[..3]
  })
}

test "mistakes are explained" {
  with_tool(() => {
    expect run_command("feed s --until 1")
      == failure("there's no sample in that folder; make one with init")
    expect run_command("init s --size 0").exit_code == 2
    expect run_command("init s --size {1 << 56}") == failure("s/sample.pages: the disk is full")
    _ = output_of("init s --size 3")
    expect run_command("init s --size 4")
      == failure("that folder has a sample already, of size 3 and seed 1")
    expect run_command("feed s --until 1 --batch 0").exit_code == 2

    write_file("s/state", "not a state")
    expect run_command("status s") == failure("s/state is damaged: it can't be decoded")
  })
}

test "init doesn't overwrite a sample that has lost its state file" {
  with_tool(() => {
    _ = output_of("init s --size 3")
    _ = output_of("feed s --until 3")
    before = read_file_bytes("s/sample.pages")
    remove_file("s/state")
    expect run_command("init s --size 3")
      == failure("s/sample.pages is damaged: its state file is missing")
    expect read_file_bytes("s/sample.pages") == before
  })
}

test "init doesn't overwrite a document that has one of its files' names" {
  with_tool(() => {
    write_file("s/sample.pages", "my thesis")
    expect run_command("init s --size 3") == failure("s/sample.pages: it already exists")
    expect read_file("s/sample.pages") == "my thesis"
  })
}

test "whatever fails, init makes a whole sample or none" {
  with_tool(() => check_all_or_nothing("init s --size 3", reads: ["status s", "export s"]))
}

test "whatever fails, a batch takes effect whole or not at all" {
  with_tool(() => {
    _ = output_of("init s --size 70")
    _ = output_of("feed s --until 50")
    check_all_or_nothing("feed s --until 150", reads: ["status s", "export s"])
  })
}

test "whatever fails, a participant withdraws wholly or not at all" {
  with_tool(() => {
    _ = output_of("init s --size 40")
    _ = output_of("feed s --until 60 --active 2")
    check_all_or_nothing("withdraw s 2", reads: ["status s", "export s"])
  })
}

test "a feed commits each time that --batch rows are staged" {
  with_tool(() => {
    _ = output_of("init s --size 40")

    // Each trial stages a slot and a placement, and they share one participant's row.
    _ = output_of("feed s --until 25 --active 1 --batch 11")
    expect read_file_bytes("s/sample.pages")?.le64(0) == 1 + 5  // The stamp counts init's too.
  })
}

const long_feed = "--until 70 --active 3 --withdraw-every 20"

test "whatever fails, running a feed again gives the sample of one that wasn't interrupted" {
  with_tool(() => {
    _ = output_of("init calm --size 40")
    _ = output_of("init s --size 40")
    status = output_of("feed calm {long_feed}")

    // The second run may be hit too, while it recovers from the first.
    simulate(() => for _ in 0..2 { _ = run_command("feed s {long_feed} --batch 40") })
    expect output_of("feed s {long_feed}") == status

    power_loss()
    expect output_of("status s") == status
    expect output_of("export s") == output_of("export calm")
  })
}

test "whatever a feed left behind, a withdrawal erases its trials from every file" {
  with_tool(() => {
    _ = output_of("init s --size 5")
    _ = output_of("feed s --until 2 --active 1")  // The first 25 trials are all participant 1's.
    _ = simulate(() => run_command("feed s --until 9 --active 1"))
    expect count_files_containing("task=") >= 1

    _ = output_of("withdraw s 1")
    expect count_files_containing("task=") == 0
  })
}

// The first of each pair is paused at each of its file operations while the second runs.
table Race       | first: Str           | second: Str {
  two_feeds      | "feed s --until 5"   | "feed s --until 7"
  late_trials    | "feed s --until 5"   | "withdraw s 1"
  export_first   | "export s"           | "withdraw s 1"
  limited_first  | "export s --limit 1" | "withdraw s 1"
  withdraw_first | "withdraw s 1"       | "export s"
}

test "two commands at once act as if one ran after the other" {
  race = each(Race.all)
  with_tool(() => {
    _ = output_of("init s --size 3")
    _ = output_of("feed s --until 2 --active 1")
    check_concurrent(race.first, race.second, reads: ["status s", "export s"])
  })
}

test "of two inits at once, one is refused" {
  with_tool(() => check_concurrent("init s --size 3", "init s --size 4", reads: ["status s"]))
}

test "whenever two samples swap names, a command acts on one of them and leaves the other alone" {
  (verb, options) = each(("feed", "--until 9 --active 1 --batch 9"), ("withdraw", "1"))
  operation = each(1..=100)
  with_tool(() => {
    for (folder, size) in [("a", 7), ("b", 3), ("done_a", 7), ("done_b", 3)] {
      _ = output_of("init {folder} --size {size}")
      _ = output_of("feed {folder} --until 2 --active 1")
    }

    (old_a, old_b) = (report_of("a"), report_of("b"))
    for folder in ["done_a", "done_b"] { _ = output_of("{verb} {folder} {options}") }

    (_, swap) = sim.pause_at_file_operation(
      operation,
      1m,
      () => output_of("{verb} a {options}"),
      _ => main_host().run_function(() => {
        io.rename("a", "spare")
        io.rename("b", "a")
        io.rename("spare", "b")
      }),
    )

    if swap is none { return }
    expect operation < 100  // So every operation has had its turn.

    found = (report_of("b"), report_of("a"))
    expect found == (report_of("done_a"), old_b) or found == (old_a, report_of("done_b"))
  })
}
