import server/scenarios { anonymous }
import ./fixtures { Team, add_supplier }
import ./main { play }

test "the hold list has just the suppliers on hold, and a visitor can't get it" with scenarios {
  play(() => {
    team = Team.with_three_changes()
    _ = add_supplier(team.ann, "Birch", "V-200")
    team.rule(1, :fraud)
    expect team.bo.get("/hold-list.csv").body.lines()[1..] == ["V-100,Acme,CR-2 CR-3"]
    expect anonymous().get("/hold-list.csv").status() == 401
  })
}

test "a vendor number that was pasted with spaces is listed as the ledger has it" with scenarios {
  play(() => {
    team = Team()
    birch = Team {
      ..team,
      acme: add_supplier(team.ann, "Birch", each(" V-200", "V-200\t", "V-200\u{a0}")),
    }

    _ = birch.enter("11111111")
    expect team.bo.get("/hold-list.csv").body.lines()[1..] == ["V-200,Birch,CR-1"]
  })
}

// Puts a new supplier on hold.
fn hold(team: Team, name: Str, vendor_number: Str) {
  _ = Team { ..team, acme: add_supplier(team.ann, name, vendor_number) }.enter("11111111")
}

test "a vendor number keeps its zeros, and only a formula gets an apostrophe" with scenarios {
  play(() => {
    team = Team()
    for at, vendor_number in ["00123", "12345678901234567", "1-2", "1E5", "=1+1"] {
      hold(team, "Supplier {at}", vendor_number)
    }

    rows = csv.rows(team.bo.get("/hold-list.csv").body, ',')
    expect rows[1..].map(row => copy row[0])
      == ["00123", "12345678901234567", "1-2", "1E5", "'=1+1"]
  })
}
