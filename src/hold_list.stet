// A spreadsheet of the suppliers to leave out of a payment run.
import csv
import unicode
import server/http { Request, SignedIn }
import server/sheets
import ../share/references { reference }
import ./access
import ./state { database }

pub fn download(_caller: SignedIn<Text>, request: Request) -> http.Response {
  database.read(request, db => {
    var sheet = csv.Writer.for_people(',', [:words, :words, :words])
    sheet.write_row(["Vendor number", "Supplier", "Open requests"])
    for supplier in access.suppliers_on_hold(db) {
      requests = supplier.register.requests
      open = requests.keys().filter(number => requests[number].status.is_open())
      listed = open.map(number => reference(number)).join(" ")
      sheet.write_row([unicode.trim(supplier.profile.vendor_number), supplier.profile.name, listed])
    }

    sheets.download("suppliers-on-hold.csv", sheet)
  })
}
