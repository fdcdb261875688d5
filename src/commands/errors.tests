// Tests of `errors`.
import csv
import server/scenarios { CommandResult, read_file, run_command, write_file }
import ../main { with_tool }
import ../money
import ./audits {
  accounts, customers, draw_command, named_causes, one_lost, one_unchecked, run_text,
}
import ./helpers { listed_on_sheets, with_audit, without_checksum }

test "errors lists the wrong invoices, with the run's other columns" with scenarios {
  with_audit(customers, () => {
    write_file("audit/sheet-1.csv", named_causes)
    expect run_command("errors run.csv audit") == CommandResult {
      stdout: """
        \u{feff}invoice,billed,correct,overcharged,undercharged,cause,account,Customer
        B011,25.07,20.07,5.00,0.00,Roaming,AC7011,Zoë Hart
        B047,24.39,19.39,5.00,0.00,roaming,AC7047,Zoë Hart
        B055,25.35,27.35,0.00,2.00,unbilled calls,AC7055,Zoë Hart
        B073,160.00,159.49,0.51,0.00,,AC7073,Bo Okafor
        B074,165.00,154.99,10.01,0.00,tax,AC7074,"Diaz, Carmen"
        B081,5000.00,4940.00,60.00,0.00,Discount,AC7081,Quayside Haulage

        """,
    }
  })
}

test "errors says how many invoices are unchecked" with scenarios {
  with_audit(customers, () => {
    write_file("audit/sheet-1.csv", one_unchecked)
    expect run_command("errors run.csv audit") == CommandResult {
      exit_code: 4,
      stdout: """
        \u{feff}invoice,billed,correct,overcharged,undercharged,cause,account,Customer
        B011,25.07,20.07,5.00,0.00,roaming,AC7011,Zoë Hart
        B047,24.39,19.39,5.00,0.00,roaming,AC7047,Zoë Hart
        B074,165.00,155.00,10.00,0.00,late fee,AC7074,"Diaz, Carmen"
        B081,5000.00,4940.00,60.00,0.00,discount,AC7081,Quayside Haulage

        """,
      stderr: "billing-audit: 1 invoice unchecked, so more may be wrong\n",
    }
  })
}

test "errors leaves a lost invoice off the list, and says so" with scenarios {
  (correct, exit_code, warning): (Str, u8, Str) =
    each(("21.00", 0, ""), ("", 4, "billing-audit: 1 invoice unchecked, so more may be wrong\n"))
  with_audit(accounts, () => {
    write_file("audit/sheet-1.csv", one_lost.replace("21.00,21.00", "21.00,{correct}"))
    expect run_command("errors run.csv audit") == CommandResult {
      exit_code,
      stdout: """
        \u{feff}invoice,billed,correct,overcharged,undercharged,cause,account
        B06,23.00,18.00,5.00,0.00,late fee,AC106
        B27,85.00,87.00,0.00,2.00,unbilled calls,AC127

        """,
      stderr: "billing-audit: 1 invoice lost, and not listed\n{warning}",
    }
  })
}

test "errors marks all its text for a spreadsheet, and keeps a bad split" with scenarios {
  with_tool(() => {
    write_file("run.csv", " 007 ,Amount,cause,INVOICE,cause\n 0042 ,-5,x, 007 ,TRUE\n1,1,,A,\n")
    _ = run_command("draw run.csv audit --size 2 --seed 1 --tolerance 0")
    write_file("audit/sheet-1.csv", "Cause,invoice,billed,correct\n =Tax; ,'007,-5,-7.5\n,A,1,1\n")
    result = run_command("errors run.csv audit")
    expect result.exit_code == 0
      and csv.rows(result.stdout, ',').map(cells => cells.join(" ")) == [
        "invoice billed correct overcharged undercharged cause '007 cause cause",
        "'007 -5.00 -7.50 2.50 0.00 '=Tax; '0042 x 'TRUE",
      ]
  })
}

test "errors lists each wrong invoice once, from old sheets and new" (changes: [i8?; 15])
    with scenarios {
  set_time_limit(120s)
  with_tool(() => {
    _ = run_command(draw_command)
    _ = run_command("extend run.csv audit --size 15")
    var sheets: List<Text> = ["invoice,billed,correct\n", "invoice,billed,correct,cause\n"]
    var expected = List<(Text, Text)>()
    for at, (id, billed) in listed_on_sheets(2) {
      amount = money.parse_amount(billed) else panic("the sheet has the billed amount")
      correct = changes[at].map(cents => (amount + money.Money.units(cents % 3)).text()) else ""
      cause = if at % 2 == 0 { "" } else { "Fault {at}" }
      sheets[at % 2].add("{id},{billed},{correct}{if at % 2 == 0 { "" } else { ",{cause}" }}\n")
      if correct != "" and correct != billed { expected.push((id, cause)) }
    }

    for at, text in sheets { write_file("audit/sheet-{at + 1}.csv", text) }
    result = run_command("errors run.csv audit")
    expect result.exit_code == if changes[..].has(none) { 4 } else { 0 }
    expect csv.rows(result.stdout, ',')[1..].map(cells => (cells[0], cells[5])) == expected
  })
}

test "errors refuses a run that extend would" with scenarios {
  with_tool(() => {
    _ = run_command(draw_command)
    saved = without_checksum(read_file("audit/plan.json") else panic("the plan was written"))
    (path, text): (Str, Text) = each(
      ("run.csv", run_text().replace("s29,39", "s29,38")),
      ("run.csv", "{run_text()}big,1\n"),
      ("audit/plan.json", saved.replace(`"big"`, `"bug"`)),
      ("audit/plan.json", saved.replace(`"count": 30`, `"count": 3`)),
    )
    write_file(path, text)
    result = run_command("errors run.csv audit")
    expect result.exit_code == 2 and result == run_command("extend run.csv audit --size 15")
  })
}
