// Reading the ledger's file of payments, and writing some of its lines out again for the bank.
import csv
import unicode
import ../share/account_numbers
import ../share/amounts { Money }

const max_payments = 5_000

// `account` is spelled as the register saves it.
pub data Payment { vendor_number: Text, account: Text, amount: Money }

pub table Flaw | explanation: Str {
  cell_count   | "It has the wrong number of cells."
  account      | "Its account isn't valid."
  amount       | "Its amount has to be digits, with two decimals at most, above zero and below a billion."
}

pub type Content = payment(Payment) | unreadable(Flaw)

// `row` and `header` are rows of CSV, with every cell as it came.
pub data Line { number: Int, row: Text, content: Content }
pub data LedgerFile { header: Text, lines: List<Line>, is_latin1: Bool = false }

pub data BadFile { why: Text }

pub fn read(bytes: [u8]) -> LedgerFile fails BadFile {
  unmarked = bytes.strip_prefix("\u{feff}") else bytes

  // Latin-1 has a character for every byte, so the cells of any older encoding go back unchanged.
  text: Text = unmarked.utf8() else from_latin1(unmarked)
  var reader = csv.reader(csv.repair(text, ','), ',')
  if not next_row(edit reader) { fail BadFile { why: "The file is empty." } }
  columns = columns_of(reader.row)
  var file = LedgerFile {
    header: written(reader.row),
    lines: [],
    is_latin1: unmarked.utf8() is none,
  }

  while next_row(edit reader) {
    if file.lines.size == max_payments {
      fail BadFile { why: "The file has more than {max_payments.with_commas()} payments." }
    }

    content = content_of(reader.row, columns)
    file.lines.push(Line { number: reader.line, row: written(reader.row), content })
  }

  if file.lines.is_empty() { fail BadFile { why: "The file has no payments." } }
  file
}

pub fn LedgerFile.bytes(self) -> List<u8> {
  text = @header + @lines.map(line => copy line.row).join("")
  if not @is_latin1 { return text.into_bytes() }
  var bytes = List<u8>()
  for char in text.chars { bytes.push(u8(char)) }
  bytes
}

fn from_latin1(bytes: [u8]) -> Text {
  var text = ""
  for byte in bytes { text.push_char(Char(byte)) }
  text
}

// The reader skips an empty line by itself, but not one of spaces.
fn next_row(edit reader: csv.Reader) -> Bool fails BadFile {
  loop {
    has_row = reader.next() catch error {
      fail BadFile { why: "Line {error.line} can't be read: {error.kind.message()}." }
    }

    if not (has_row and reader.row is [only] and only.is_blank()) { return has_row }
  }
}

fn written(cells: [Text]) -> Text {
  var row = ""
  csv.add_exact_row(edit row, cells, ',')
  row
}

data Columns { count: Int, vendor_number: Int, account: Int, amount: Int }

fn columns_of(header: [Text]) -> Columns {
  Columns {
    count: header.size,
    vendor_number: column(header, "Vendor number"),
    account: column(header, "Account"),
    amount: column(header, "Amount"),
  }
}

fn column(header: [Text], name: Str) -> Int {
  var found: Int? = none
  for at, cell in header {
    if not unicode.trim(cell).equals_no_case_ascii(name) { continue }
    if found is not none {
      fail BadFile { why: "The header has more than one {name} column." }
    }

    found = at
  }

  found else fail BadFile { why: "The header has no {name} column." }
}

fn content_of(cells: [Text], columns: Columns) -> Content {
  if cells.size != columns.count { return :unreadable(:cell_count) }
  if not account_numbers.is_valid(cells[columns.account]) { return :unreadable(:account) }
  :payment(Payment {
    vendor_number: cells[columns.vendor_number],
    account: account_numbers.normalized(cells[columns.account]),
    amount: amount_of(cells[columns.amount]) else return :unreadable(:amount),
  })
}

fn amount_of(cell: Str) -> Money? {
  claim if result is some(amount) { 0 < amount < 1_000_000_000 }

  (whole, decimals) = cell.cut('.')
  if not is_digits(whole) { return none }
  if decimals is some(digits) and (digits.size > 2 or not is_digits(digits)) { return none }
  amount = try Money.read(cell)
  if 0 < amount < 1_000_000_000 { amount } else { none }
}

fn is_digits(text: Str) -> Bool {
  not text.is_empty() and text.bytes.all(byte => byte.is_digit())
}
