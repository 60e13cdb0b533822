// A spreadsheet of the suppliers to leave out of a payment run.
import csv
import unicode
import server/http { Request, SignedIn }
import server/sheets
import ../share/references { reference }
import ./access
import ./state { database }

pub fn download(_caller: SignedIn<Text>, request: Request) -> http.Response {
  database.read(request, db => {
    var file = "\u{feff}Vendor number,Supplier,Open requests\r\n"  // Excel needs the mark.
    var guarded = csv.Writer.for_people(',', [:words, :words])
    for supplier in access.suppliers_on_hold(db) {
      open = supplier.register.open_requests()
      guarded.write_row([supplier.profile.name, open.map(number => reference(number)).join(" ")])
      file.add("{vendor_cell(supplier.profile.vendor_number)},{guarded.take_text()}")
    }

    http.bytes(200, sheets.content_type, file.into_bytes())
      .as_attachment("suppliers-on-hold.csv")
      .header("cache-control", "private, no-store")
  })
}

// A payment run looks this up, and each of csv.Writer's formats for people would alter some
// numbers.
fn vendor_cell(typed: Str) -> Text {
  number = unicode.trim(typed)
  cell: Text = if number.bytes is ['=' | '+' | '-' | '@', ..] { "'{number}" } else { number }

  // A spreadsheet may be set to split at semicolons or tabs.
  needs_quotes = cell.bytes.any(byte => byte is ',' | ';' | '\t' | '\r' | '\n' | '"')
  if needs_quotes { `"` + cell.replace(`"`, `""`) + `"` } else { cell }
}
