import ./drawn_text { spelled }

const header = "Vendor number,Account,Amount\n"

fn payment(vendor_number: Str, account: Str, amount: Money) -> Content {
  :payment(Payment { vendor_number, account, amount })
}

test "the columns are found in any order or case, among others" {
  file = read("Ref, amount ,VENDOR NUMBER,Ref,Account\n\"Inv 1, part\",100.1, v-2 ,,5555-000a\n")
  expect file.lines.map(line => copy line.content) == [payment(" v-2 ", "5555000A", 100.10)]
}

test "a bad file is refused whole, saying why" {
  (text, why) = each(
    ("", "The file is empty."),
    ("Vendor number,Account\n1,55550001\n", "The header has no Amount column."),
    ("Vendor number;Account;Amount\n1;55550001;1\n", "The header has no Vendor number column."),
    ("Vendor number,Account,Amount,ACCOUNT\n", "The header has more than one Account column."),
    ("{header}\n \n", "The file has no payments."),
    ("{header}1,55550001,1\n\"2,55550001,1\n", "Line 3 can't be read: a quote isn't closed."),
  )
  expect read(text) fails e and e.why == why
}

test "a file with a stray quote is refused" {
  expect read("{header}{each("1\"", "\"1\"2")},55550001,1\n") fails e
    and e.why.starts_with("Line 2 can't be read")
}

test "5,000 payments are the most, whether or not they can be read" {
  most = header + "1,55550001,1\n\n".repeat(5_000)
  expect read(most).lines.size == 5_000
  expect read(most + each("1,55550001,1", "x")) fails e
    and e.why == "The file has more than 5,000 payments."
}

test "a byte order mark and blank lines are ignored, but every line is numbered" {
  text = "\u{feff}\n\"Vendor number\",Account,Amount\n\n \t\n\"a\nb\",55550001,1\n,,\n2,55550001,1"
  file = read(text.replace("\n", each("\n", "\r\n")))
  expect file.lines.map(line => line.number) == [5, 7, 8]
  expect file.header == "Vendor number,Account,Amount\r\n"
}

test "lines may all end in a carriage return" {
  expect read("Vendor number,Account,Amount\r1,55550001,1\r").lines[0].number == 2
}

test "a line is unreadable for its first flaw" {
  file = read("{header}1,12\n1,55550001,1,\n1,12,-5\n1,GB00WEST12345698765432,1\n1,55550001,\n")
  expect file.lines.map(line => copy line.content)
    == [Flaw.cell_count, :cell_count, :account, :account, :amount].map(it => Content.unreadable(it))
}

test "only a plain amount in range is read" {
  expect amount_of(
    each(
      "0",
      "0.00",
      "1.234",
      "1.230",
      "1e3",
      "1000000000",
      "-5",
      "+5",
      "1,000.00",
      "5.",
      ".5",
      " 5",
      "5 ",
      "1.2.3",
      "1_000",
      "",
      "99999999999999999999999",
    )
  ) is none
  expect amount_of("0.01") == 0.01 and amount_of("999999999.99") == 999_999_999.99
  expect amount_of("0.2") == 0.20 and amount_of("{"0".repeat(40)}7") == 7
}

// What a CSV reader or writer might treat specially.
const pieces: List<Text> = ["0", "é", "=", "'", "\"", ",", ";", " ", "\r", "\n", "\u{feff}"]

test "every cell is written as it was read" (drawn: List<(List<u8>, List<u8>)>) {
  var rows: List<List<Text>> = [["=Ref", "Vendor number", "Account", "Amount"], ["", "", "", ""]]
  for (reference, vendor_number) in drawn {
    rows.push([spelled(reference, pieces), spelled(vendor_number, pieces), " 5555-0001", "0.2"])
  }

  quoted = rows.map(row => row.map(cell => `"` + cell.replace(`"`, `""`) + `"`).join(","))
  expect csv.rows(read(quoted.join("\n")).bytes().utf8_lossy(), ',') == rows
}

test "a file that isn't UTF-8 keeps its bytes" {
  bytes =
    concat(["Vendor number,Account,Amount,Name\r\nM", [0xfc], "1,55550001,1,", [0x80], "\r\n"])
  expect read(bytes).lines[0].content == payment("Mü1", "55550001", 1)
  expect read(bytes).bytes() == bytes
}
