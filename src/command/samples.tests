// Plans, rates and records that several of these files use.
import ../folders { Folder }

pub const pipes_to_trim: List<Text> = [
  "pipes,1,,", "wall,1,,pipes", "paint,1,,wall", "trim,1,paint,",
]

// Every crew costs 100.00 an hour.
pub const equal_rates: List<Text> = [
  "Ann,100,0", "Bob,100,0", "Pat,100,0", "Tim,100,0", "Wal,100,0",
]

pub const house_plan: List<Text> = [
  "plumbing,1,,", "wiring,1,,", "drywall,1,,plumbing;wiring", "paint,1,,drywall",
]

pub const house_rates: List<Text> = [
  "Reyes Plumbing,85,150",
  "flat walls,55.5,0",
  "True Coat,48.00,75",
  "Bright Electric,90,120",
]

pub fn failed_pipes() -> Folder {
  Folder {
    plan: house_plan,
    rates: house_rates,
    check_ins: [
      "14,plumbing,Reyes Plumbing,2026-03-02 08:00,2026-03-02 16:00,2,yes",
      "14,wiring,Bright Electric,2026-03-03 08:00,2026-03-03 16:00,2,yes",
      "14,drywall,Flat Walls,2026-03-04 08:00,2026-03-04 16:00,3,yes",
      "14,paint,True Coat,2026-03-05 08:00,2026-03-05 16:00,2,yes",
      "14,drywall,Flat Walls,2026-03-03 09:00,2026-03-03 10:00,2,no",
      "14,drywall,Flat Walls,2026-03-09 08:00,2026-03-09 09:00,2,yes",
      "14,plumbing,Reyes Plumbing,2026-03-10 08:00,2026-03-10 11:00,2,yes",
      "14,paint,True Coat,2026-03-12 08:00,2026-03-12 09:00,1,no",
      "14,drywall,Flat Walls,2026-03-13 08:00,2026-03-13 12:00,2,yes",
      "14,paint,True Coat,2026-03-16 08:00,2026-03-16 11:00,2,yes",
    ],
    completions: [
      "14,plumbing,2026-03-02 16:00",
      "14,wiring,2026-03-03 16:00",
      "14,drywall,2026-03-04 16:00",
      "14,paint,2026-03-05 16:00",
      "14,plumbing,2026-03-10 11:00",
      "14,drywall,2026-03-13 12:00",
      "14,paint,2026-03-16 11:00",
    ],
    inspections: ["14,plumbing,2026-03-06 10:00,fail,,", "14,plumbing,2026-03-11 10:00,pass,,"],
  }
}

pub fn damaged_wiring() -> Folder {
  Folder {
    plan: house_plan,
    rates: house_rates,
    check_ins: [
      "9,plumbing,Reyes Plumbing,2026-03-02 08:00,2026-03-02 16:00,2,yes",
      "9,wiring,Bright Electric,2026-03-03 08:00,2026-03-03 16:00,2,yes",
      "9,drywall,Flat Walls,2026-03-04 08:00,2026-03-04 16:00,3,yes",
      "9,wiring,Bright Electric,2026-03-09 08:00,2026-03-09 11:00,1,yes",
      "9,drywall,Flat Walls,2026-03-11 08:00,2026-03-11 10:00,2,yes",
    ],
    completions: [
      "9,plumbing,2026-03-02 16:00",
      "9,wiring,2026-03-03 16:00",
      "9,drywall,2026-03-04 16:00",
      "9,wiring,2026-03-09 11:00",
      "9,drywall,2026-03-11 10:00",
    ],
    inspections: ["9,wiring,2026-03-06 10:00,fail,,", "9,wiring,2026-03-10 10:00,pass,,"],
    damage: ["9,wiring,2026-03-05 09:00,drywall,,"],
  }
}

// Adds the records of `more` below those of `first`, which gives the plan and the rates.
pub fn combined(first: Folder, more: Folder) -> Folder {
  Folder {
    ..first,
    check_ins: first.check_ins + more.check_ins,
    completions: first.completions + more.completions,
    inspections: first.inspections + more.inspections,
    damage: first.damage + more.damage,
  }
}
