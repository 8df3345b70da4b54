// Tests zombies, and processes whose main thread has exited while others run (rule 12).
import random
import server/scenarios
import ../fake_proc { Record, Threads, zombie_threads }
import ../machines { Recipe, one_of }
import ../main { given, has_one_launcher, report_on, run_on, with_empty_proc, with_machine }
import ../pages
import ../process { PipeEnd }
import ../samples { child, daemon }
import ./scenes { launched, three }

const outlived = Threads { main_state: 'Z', others: 1 }

test "a zombie is marked, and keeps its place" with scenarios {
  with_machine(() => {
    report = report_on([
      Record { process: daemon(10), threads: zombie_threads },
      Record { process: daemon(20) },
      Record { process: child(21, of: daemon(20)), threads: zombie_threads },
    ])
    expect report.starts_with("""
      10 "p"  orphan, zombie, started 2027-01-15 08:10:00 UTC; origin unknown

      20 "p"  orphan, started 2027-01-15 08:20:00 UTC; origin unknown
      └── 21 "p"  zombie, started 2027-01-15 08:21:00 UTC

      """)
  })
}

test "a process isn't a zombie while a thread outlives its main one" with scenarios {
  with_machine(() => {
    record = Record { process: daemon(10), threads: outlived }
    expect report_on([record]).starts_with("10 \"p\"  orphan, started ")
  })
}

test "just those with no thread left are called zombies, and nothing else changes" (
  recipe: Recipe,
  pick: u8,
) with scenarios {
  var records = one_of(recipe.unlinked(), pick).records, rng = random.new(recipe.seed)
  with_empty_proc(() => {
    var expected = pages.read(report_on(records))
    for edit record in records {
      has_main_exited = rng.chance(0.5)
      main_state = if has_main_exited { 'Z' } else { "RSDTtI".char_list()[rng.below(6)] }
      record.threads = Threads { main_state, others: [0, 0, 1, 11][rng.below(4)] }

      running = record.threads.others + if has_main_exited { 0 } else { 1 }
      edit caption = expected.captions["{record.process.pid}"]
      if running == 0 { caption = caption.replace("started", "zombie, started") }
    }

    expect pages.read(report_on(records)).outline() == expected.outline()
  })
}

test "a process keeps its pipeline when its main thread exits" with scenarios {
  with_machine(() => {
    var records = launched([(101, "", 700), (102, "", none)], strangers: 5)
    records[0].threads = outlived
    records[1].pipes = [PipeEnd { descriptor: 0, inode: 700 }]

    report = report_on(records)
    expect has_one_launcher(report, [101, 102]) and report.contains("[1] strong: 75 points\n")
    expect not report.contains("Couldn't read")
    expect run_on(records, "--ids 102") == given([101, 102])
  })
}

test "a process keeps its variables when its main thread exits" with scenarios {
  with_machine(() => {
    var records = launched([(101, three, none), (102, three, none)], strangers: 5)
    records[0].threads = outlived

    report = report_on(records)
    expect has_one_launcher(report, [101, 102]) and report.contains("[1] fair: 39 points\n")
    expect not report.contains("Couldn't read")
  })
}

test "a process whose main thread has exited counts among a pipe's holders" with scenarios {
  with_machine(() => {
    var records = launched([(101, "", 700), (102, "", 700), (103, "", 700)], strangers: 5)
    records[0].threads = outlived

    report = report_on(records)
    expect has_one_launcher(report, [101, 102, 103])
    expect report.contains(
      "[1] strong: 40 points\n     +38  same pipe, inode 700 (3 of 8 sessions)\n"
    )
  })
}
