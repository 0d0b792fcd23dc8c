// What --charges prices, and who bears it.
import server/scenarios { run_command, write_file }
import ../diary
import ../folders { Folder }
import ../main { failure, run_on, success, with_folder }
import ./samples { combined, damaged_wiring, failed_pipes, house_plan, house_rates }

test "--charges has the crew whose work failed bear its whole chain" with scenarios {
  output = """
    Wasted trips and rework cost 1539.00, of which the builder bears 111.00

      Crew              Owed  Charged      Net  Absorbed
      Flat Walls      666.00     0.00   666.00      0.00
      Reyes Plumbing    0.00   918.00  -918.00    510.00
      True Coat       363.00     0.00   363.00      0.00

    Borne by Reyes Plumbing: 1428.00
      lot 14  2026-03-09 08:00  111.00  of  111.00  drywall, Flat Walls: rework (plumbing failed inspection)
      lot 14  2026-03-10 08:00  510.00  of  510.00  plumbing, Reyes Plumbing: rework (plumbing failed inspection)
      lot 14  2026-03-12 08:00   75.00  of   75.00  paint, True Coat: wasted trip (plumbing failed inspection)
      lot 14  2026-03-13 08:00  444.00  of  444.00  drywall, Flat Walls: rework (plumbing failed inspection)
      lot 14  2026-03-16 08:00  288.00  of  288.00  paint, True Coat: rework (plumbing failed inspection)

    Borne by the builder: 111.00
      lot 14  2026-03-03 09:00  111.00  of  111.00  drywall, Flat Walls: wasted trip (no recorded problem)

    """
  expect run_on(failed_pipes(), "site --charges") == success(output)
}

test "damage is borne by whoever had done the work that caused it, or else the builder"
    with scenarios {
  unexplained = Folder {
    plan: house_plan,
    rates: house_rates,
    check_ins: [
      "10,plumbing,Reyes Plumbing,2026-03-02 08:00,2026-03-02 16:00,2,yes",
      "10,wiring,Bright Electric,2026-03-03 08:00,2026-03-03 16:00,2,yes",
      "10,drywall,Flat Walls,2026-03-04 08:00,2026-03-04 16:00,3,yes",
      "10,drywall,Flat Walls,2026-03-06 08:00,2026-03-06 09:00,1,yes",
      "10,paint,True Coat,2026-03-09 08:00,2026-03-09 16:00,2,yes",
      "10,drywall,Flat Walls,2026-03-10 08:00,2026-03-10 10:00,1,yes",
    ],
    completions: [
      "10,plumbing,2026-03-02 16:00",
      "10,wiring,2026-03-03 16:00",
      "10,drywall,2026-03-04 16:00",
      "10,drywall,2026-03-06 09:00",
    ],
    damage: ["10,drywall,2026-03-05 09:00,,,", "10,drywall,2026-03-09 08:00,paint,,"],
  }

  output = """
    Wasted trips and rework cost 658.50, of which the builder bears 166.50

      Crew               Owed  Charged      Net  Absorbed
      Bright Electric  270.00     0.00   270.00      0.00
      Flat Walls       166.50   270.00  -103.50    222.00

    Borne by Flat Walls: 492.00
      lot 9  2026-03-09 08:00  270.00  of  270.00  wiring, Bright Electric: rework (wiring damaged during drywall)
      lot 9  2026-03-11 08:00  222.00  of  222.00  drywall, Flat Walls: rework (wiring damaged during drywall)

    Borne by the builder: 166.50
      lot 10  2026-03-06 08:00   55.50  of   55.50  drywall, Flat Walls: rework (drywall damaged)
      lot 10  2026-03-10 08:00  111.00  of  111.00  drywall, Flat Walls: rework (drywall damaged during paint)

    """
  expect run_on(combined(unexplained, damaged_wiring()), "site --charges") == success(output)
}

test "--charges --csv has a row for each share, by visit and then by name" with scenarios {
  folder = Folder {
    plan: ["plumbing,2,,", "drywall,1,,plumbing"],
    rates: ["Cole,100,0", "Dunn,60,100.02", "Flat Walls,0.01,0"],
    check_ins: [
      "7,plumbing,Cole,2026-03-02 08:00,2026-03-02 12:00,1,yes",
      "7,plumbing,Boyd,2026-03-02 09:00,2026-03-02 11:00,1,yes",
      "7,plumbing,ames,2026-03-03 08:00,2026-03-03 10:00,1,yes",
      "7,plumbing,Dunn,2026-03-03 08:00,2026-03-03 08:30,1,no",
      "7,drywall,Flat Walls,2026-03-04 08:00,2026-03-04 16:00,2,yes",
      "7,plumbing,Dunn,2026-03-05 10:00,2026-03-05 10:20,1,yes",
      "7,plumbing,Dunn,2026-03-05 13:00,2026-03-05 13:20,1,yes",
      "7,plumbing,Cole,2026-03-06 08:00,2026-03-06 08:20,1,yes",
      "7,drywall,Flat Walls,2026-03-09 08:00,2026-03-09 09:00,1,yes",
    ],
    completions: ["7,plumbing,2026-03-03 10:00", "7,drywall,2026-03-04 16:00"],
    inspections: ["7,plumbing,2026-03-05 10:00,fail,,"],
  }

  output = """
    lot,arrived,work,crew,crew_hours,kind,cost,borne_by,share,problem_number,problem
    7,2026-03-03 08:00,plumbing,Dunn,0.50,wasted trip,100.02,,100.02,,
    7,2026-03-05 10:00,plumbing,Dunn,0.67,rework,100.02,ames,25.01,1,plumbing failed inspection
    7,2026-03-05 10:00,plumbing,Dunn,0.67,rework,100.02,Boyd,25.00,1,plumbing failed inspection
    7,2026-03-05 10:00,plumbing,Dunn,0.67,rework,100.02,Cole,50.01,1,plumbing failed inspection
    7,2026-03-06 08:00,plumbing,Cole,0.33,rework,33.33,ames,8.33,1,plumbing failed inspection
    7,2026-03-06 08:00,plumbing,Cole,0.33,rework,33.33,Boyd,8.33,1,plumbing failed inspection
    7,2026-03-06 08:00,plumbing,Cole,0.33,rework,33.33,Cole,16.67,1,plumbing failed inspection
    7,2026-03-09 08:00,drywall,Flat Walls,1.00,rework,0.01,Cole,0.01,1,plumbing failed inspection

    """
  expect run_on(folder, "site --charges --csv") == success(output)
}

test "--window decides which visits a problem's crews bear" with scenarios {
  entries = diary.built + "9 8 fail pipes; 10 8 work pipes; 11 8 pass pipes; 20 8 work wall"
  var folder = diary.folder(entries)
  folder.rates = ["pipes crew,1,0", "wall crew,5,0"]
  with_folder(folder, () => {
    expect run_command("site --charges --window 9").stdout.contains("builder bears 0.00")
    expect run_command("site --charges --window 8").stdout.contains("builder bears 10.00")
  })
}

const no_charges = "Wasted trips and rework cost 0.00, of which the builder bears 0.00\n"

test "with no shares, --charges prints only its first line" with scenarios {
  overrun = Folder {
    plan: ["paint,2,,"],
    rates: [],
    check_ins: [
      "7,paint,True Coat,2026-03-02 08:00,2026-03-02 16:00,2,yes",
      "7,paint,True Coat,2026-03-03 08:00,2026-03-03 16:00,2,yes",
      "7,paint,True Coat,2026-03-04 08:00,2026-03-04 16:00,2,yes",
    ],
    completions: ["7,paint,2026-03-04 16:00"],
  }

  expect run_on(overrun, "site --charges") == success(no_charges)
}

test "visits that cost nothing have no shares" with scenarios {
  free: List<Text> = ["Reyes Plumbing,0,0", "Flat Walls,0,0", "True Coat,0,0"]
  with_folder(Folder { ..failed_pipes(), rates: free }, () => {
    expect run_command("site --charges") == success(no_charges)
    expect run_command("site --charges --csv").stdout.lines().size == 1
  })
}

test "a missing rate, a bad amount or one that's too large exits with 1" with scenarios {
  too_large = "the amounts are too large to work out exactly"
  (good, bad, message) = each(
    ("True Coat,48.00,75", "", "rates.csv: there's no rate for \"True Coat\""),
    (
      "90,",
      "90.005,",
      "rates.csv, line 5: hourly: must be digits with at most two decimals, such as 55.50",
    ),
    ("85,", "90000000000000000,", too_large),
    (",75", ",90000000000000000", too_large),
  )
  folder = Folder { ..failed_pipes(), rates: house_rates.map(row => row.replace(good, bad)) }
  expect run_on(folder, "site --charges") == failure(1, message)
}

test "only --charges reads rates.csv" with scenarios {
  output = """
    lot,arrived,work,crew,crew_hours,kind,reason,problem_number,problem
    9,2026-03-02 08:00,plumbing,Reyes Plumbing,16.00,first work,planned,,
    9,2026-03-03 08:00,wiring,Bright Electric,16.00,first work,planned,,
    9,2026-03-04 08:00,drywall,Flat Walls,24.00,first work,planned,,
    9,2026-03-09 08:00,wiring,Bright Electric,3.00,rework,repair,1,wiring damaged during drywall
    9,2026-03-11 08:00,drywall,Flat Walls,4.00,rework,covers wiring,1,wiring damaged during drywall

    """
  with_folder(Folder { ..damaged_wiring(), rates: none }, () => {
    expect run_command("site --charges") == failure(2, "\"site/rates.csv\": no such file or folder")
    write_file("site/rates.csv", "not,the\nright,headings,at all\n")
    expect run_command("site --csv") == success(output)
  })
}

test "--charges doesn't go with --timeline" with scenarios {
  expect run_on(failed_pipes(), "site --charges --timeline")
    == failure(2, "choose --charges or --timeline, not both (see --help)")
}
