import server/scenarios { anonymous }
import ./drawn_text { spelled }
import ./fixtures { Team }
import ./main { play }

test "the hold list has just the suppliers on hold, and a visitor can't get it" with scenarios {
  play(() => {
    team = Team.with_changes(3)
    _ = team.with_birch()
    team.rule(1, :fraud)
    expect team.bo.get("/hold-list.csv").body.lines()[1..] == ["00123,Acme,CR-2 CR-3"]
    expect team.bo.get("/hold-list.csv").header("cache-control") == "private, no-store"
    expect anonymous().get("/hold-list.csv").status() == 401
  })
}

test "a vendor number that was pasted with spaces is listed as the ledger has it" with scenarios {
  play(() => {
    team = Team()
    hold(team, "Cedar", each(" V-300", "V-300\t", "V-300\u{a0}"))
    expect team.bo.get("/hold-list.csv").body.lines()[1..] == ["V-300,Cedar,CR-1"]
  })
}

// Puts a new supplier on hold.
fn hold(team: Team, name: Str, vendor_number: Str) {
  _ = team.with_supplier(name, vendor_number).enter("11111111")
}

test "a vendor number keeps its zeros, and only a formula gets an apostrophe" with scenarios {
  play(() => {
    team = Team()
    for at, vendor_number in ["00456", "12345678901234567", "1-2", "1E5", "=1+1"] {
      hold(team, "Supplier {at}", vendor_number)
    }

    rows = csv.rows(team.bo.get("/hold-list.csv").body, ',')
    expect rows[1..].map(row => copy row[0])
      == ["00456", "12345678901234567", "1-2", "1E5", "'=1+1"]
  })
}

// What a spreadsheet or a CSV reader might treat specially.
const pieces: List<Text> = [
  "0", "7", "E", "true", "é", ".", "=", "+", "-", "@", "'", "\"", ",", ";", "\t", " ", "\r", "\n",
]

type Picks = List<u8> where it.size <= 5
type Drawn = List<(Picks, Picks)> where it.size <= 30

test "any vendor number reads back as entered, unless it begins a formula, and names stay guarded" (
  drawn: Drawn,
) with scenarios {
  set_time_limit(2m)
  play(() => {
    team = Team()
    typed = drawn.map(((number, name)) => (spelled(number, pieces), spelled(name, pieces)))
      + pieces.flat_map(it => [(Text("{it}5"), Text("{it}5")), (Text("A{it}=1"), Text("A{it}=1"))])
    var expected = List<List<Text>>(), taken = Set<Text>()
    for (number, name) in typed {
      if number.is_blank() or name.is_blank() or not taken.add(unicode.name_key(number)) {
        continue
      }

      hold(team, name, number)
      mark: Str = if number.trim()[0] is '=' | '+' | '-' | '@' { "'" } else { "" }
      var guarding = csv.Writer.for_people(',', [:words])
      guarding.write_row([name])
      guarded = csv.rows(guarding.take_text(), ',')[0][0]
      expected.push(["{mark}{number.trim()}", guarded, "CR-{expected.size + 1}"])
    }

    file = team.bo.get("/hold-list.csv").body
    expect file.starts_with("\u{feff}Vendor number,Supplier,Open requests\r\n")
    expect csv.rows(file, ',')[1..].sorted() == expected.sorted()

    // Without quotes, a spreadsheet that's set to another separator would find a formula in these.
    expect file.contains("\n\"A;=1\",") and file.contains("\n\"A\t=1\",")
  })
}
