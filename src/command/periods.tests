// Which visits --from and --to price.
import time
import server/scenarios { run_command }
import ../diary
import ../folders { Folder }
import ../history
import ../main { failure, run_on, success, with_folder }
import ./samples { combined, damaged_wiring, failed_pipes }

test "a period prices just its own visits, with fault from all the records" with scenarios {
  output = """
    Wasted trips and rework cost 585.00, of which the builder bears 0.00

      Crew             Owed  Charged     Net  Absorbed
      Reyes Plumbing   0.00    75.00  -75.00    510.00
      True Coat       75.00     0.00   75.00      0.00

    Borne by Reyes Plumbing: 585.00
      lot 14  2026-03-10 08:00  510.00  of  510.00  plumbing, Reyes Plumbing: rework (plumbing failed inspection)
      lot 14  2026-03-12 08:00   75.00  of   75.00  paint, True Coat: wasted trip (plumbing failed inspection)

    """
  var folder = combined(damaged_wiring(), failed_pipes())
  folder.rates = ["Reyes Plumbing,85,150", "True Coat,48,75"]
  expect run_on(folder, "site --charges --lot 14 --from 2026-03-10 --to 2026-03-12")
    == success(output)
}

test "a visit is in the period of the date that it arrived" with scenarios {
  var folder = diary.folder("2 23 trip pipes; 3 0 trip pipes; 3 23 trip pipes; 4 0 trip pipes")
  folder.rates = ["pipes crew,1,0"]
  with_folder(folder, () => {
    for (period, trips) in [
      ("--from 2026-03-03 --to 2026-03-03", 2),
      ("--to 2026-03-02", 1),
      ("--from 2026-03-03", 3),
      ("--from 0000-01-01 --to 9999-12-31", 4),
      ("--from 9999-12-31", 0),
    ] {
      expect run_command("site --charges {period}").stdout.contains(" cost {trips}.00,")
    }
  })
}

test "a bad period, or one without --charges, exits with 2" with scenarios {
  with_folder(failed_pipes(), () => {
    expect run_command("site --charges --from 2026-03-03 --to 2026-03-02")
      == failure(2, "--from is after --to (see --help)")
    for option in ["--from", "--to"] {
      expect run_command("site {option} 2026-03-02")
        == failure(2, "--from and --to need --charges (see --help)")
      for date in ["", "2026-02-30", "2026-3-2", "20260302", "2026-03-02T08:00"] {
        result = run_command("site --charges {option}={date}")
        expect result.exit_code == 2 and result.stdout == "" and result.stderr.contains(option)
      }
    }
  })
}

fn share_rows(options: Str) -> List<Text> {
  run_command("site --charges --csv {options}").stdout.lines()[1..].map(row => "{row}")
}

test "splitting a period changes no share, and loses or repeats none" (seed: u64) with scenarios {
  drawn = history.draw(seed, 40, lot_count: 2)
  day = Int(seed % 12)
  (last, next) = (time.date(history.start_of(day)), time.date(history.start_of(day + 1)))
  with_folder(Folder { ..drawn.folder(), rates: history.rate_rows(drawn.draw_pay(seed)) }, () => {
    parts = share_rows("--to {last}") + share_rows("--from {next}")
    expect parts.sorted_by(row => row.cut(',').0) == share_rows("")
  })
}
