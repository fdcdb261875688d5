// Tests of `extend`.
import server/scenarios { check_all_or_nothing, read_file, run_command, write_file }
import ../main { with_tool }
import ../plan { Plan }
import ./audits { accounts, draw_command, draw_without_allowance, one_lost, run_text }
import ./helpers {
  fill_in, ids_on_sheet, listed_on_sheets, refused, report, with_audit, without_checksum,
}

test "extend adds a sheet, and the report waits for it" with scenarios {
  with_tool(() => {
    _ = run_command(draw_command)
    fill_in("audit/sheet-1.csv", [("m3", "300")])
    first_sheet = read_file("audit/sheet-1.csv")
    extended = run_command("extend run.csv audit --size 30")
    expect extended.stdout.starts_with("Sample:     30 of 40 invoices, from seed 1, in 2 rounds")
    expect read_file("audit/sheet-1.csv") == first_sheet
    expect report().1.ends_with("No correct amount has been entered for 22 invoices.\n")

    fill_in("audit/sheet-2.csv")
    (code, text) = report()
    expect code == 0
      and text.contains("1 found, for 30.00")
      and text.contains("at 98.33% confidence")
  })
}

test "a seed gives the same second round in every release" with scenarios {
  with_tool(() => {
    _ = run_command(draw_without_allowance)
    _ = run_command("extend run.csv audit --size 15")
    expect ids_on_sheet(2) == "m1 m2 m5 m7 s0 s15 s17"
  })
}

test "extend doesn't replace a lost invoice" with scenarios {
  with_audit(accounts, () => {
    write_file("audit/sheet-1.csv", one_lost)
    expect run_command("extend run.csv audit --size 25").exit_code == 0
    added = ids_on_sheet(2)
    expect added.words().count() == 4 and not added.contains("B31")

    fill_in("audit/sheet-2.csv")
    (code, text) = report()
    expect code == 0 and text.starts_with("Lost: 1 invoice, counted as overcharged by 95.00\n")
  })
}

type SampleSize = Int where 1 <= it <= 46

test "the sheets list the sample once each, whichever extensions are asked for" (
  sizes: [SampleSize; 4],
  seed: u8,
) with scenarios {
  set_time_limit(120s)
  with_tool(() => {
    write_file("run.csv", "{run_text()}007,1\n7,1\n=7,-1\n'7,0\n\"7,\n7\",1\n")
    _ = run_command(draw_command.replace("--seed 1", "--seed {seed}"))
    var size = 8, rounds = 1
    for asked in sizes[..] + [45] {
      is_possible = size < asked <= 45
      result = run_command("extend run.csv audit --size {asked}")
      expect result.exit_code == if is_possible { 0 } else { 2 }
      if is_possible { (size, rounds) = (asked, rounds + 1) }

      saved = Plan.from_json(read_file("audit/plan.json") else panic("the plan was written"))
      listed = listed_on_sheets(rounds)
      expect listed == saved.drawn.map(invoice => (invoice.id, invoice.amount.text())).sorted()
      expect listed.size == size and Set.of(listed.map(row => row.0)).size == size
      expect listed.has(("big", "5000.00"))
      expect read_file("audit/sheet-{rounds + 1}.csv") is none
    }
  })
}

test "extend doesn't draw an invoice again if its id was damaged in the plan" with scenarios {
  with_tool(() => {
    _ = run_command(draw_command)
    saved = read_file("audit/plan.json") else panic("the plan was written")
    write_file("audit/plan.json", without_checksum(saved).replace(`"big"`, `"bug"`))
    expect run_command("extend run.csv audit --size 40")
      == refused("the plan is damaged: its sample isn't the run's")
    expect read_file("audit/sheet-2.csv") is none
  })
}

test "a sheet that an interrupted extension left is only reused for the same invoices"
    with scenarios {
  with_tool(() => {
    _ = run_command(draw_command)
    first_plan = read_file("audit/plan.json") else panic("the plan was written")
    _ = run_command("extend run.csv audit --size 12")
    listed = listed_on_sheets(2)

    write_file("audit/plan.json", first_plan)
    expect run_command("extend run.csv audit --size 13")
      == refused("audit/sheet-2.csv is in the way")
    expect read_file("audit/plan.json") == first_plan
    expect run_command("extend run.csv audit --size 12").exit_code == 0
    expect listed_on_sheets(2) == listed
  })
}

test "an interrupted extension adds a whole round or none" with scenarios {
  with_tool(() => {
    _ = run_command(draw_command)
    fill_in("audit/sheet-1.csv")
    check_all_or_nothing("extend run.csv audit --size 12", reads: ["report audit"])
  })
}
