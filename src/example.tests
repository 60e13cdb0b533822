// README.md's example, step by step. Change the two together.
import test_tabs { BrowserTab, css, open_tab }
import server/scenarios { checkpoint }
import ./account { mailed_code, sign_in_by_form, signed_in }
import ./fixtures { fill_account }
import ./main { play }

with scenarios

fn switch_to(tab: BrowserTab, name: Str) {
  tab.click("Sign out")
  sign_in_by_form(tab, name, "a-password")
}

fn invite_the_team(tab: BrowserTab) {
  since = checkpoint()
  sign_in_by_form(tab, "admin", "a-password")
  tab.click("People")
  for (name, role) in [("Ann", "Clerk"), ("Bo", "Clerk"), ("Cleo", "Controller")] {
    tab.type("Their name", name)
    tab.type("Their email", "{name.lower_ascii()}@example.com")
    tab.click(role)
    tab.click("Invite")
  }

  for name in ["ann", "bo", "cleo"] {
    tab.visit("/reset#{mailed_code(name, since)}")
    tab.type("Password", "a-password")
    tab.click("Set password")
    tab.click("Sign in with it")
  }
}

fn add_acme_and_dana(tab: BrowserTab) {
  tab.click("Suppliers")
  tab.click("New supplier")
  tab.type("Name", "Acme")
  tab.type("Number in your ledger", "00123")
  fill_account(tab, "55550001")
  tab.click("Add supplier")
  expect tab.texts(css("hgroup .badge")) == ["Clear to pay"]

  tab.click("New contact")
  tab.type("Contact's name", "Dana")
  tab.type("Phone", "020 7946 0001")
  tab.click("An independent source")
  tab.type("Which source?", "contract")
  tab.type("Where exactly?", "Page 4")
  tab.click("Add contact")
  expect tab.texts(css(".contact .badge")) == ["Safe to phone"]
}

fn enter_the_request(tab: BrowserTab) {
  tab.click("Enter a request")
  fill_account(tab, "11110010")
  tab.type("Who it says it's from", "Mal")
  tab.click("It gives a phone number")
  tab.type("Contact's name", "Mal")
  tab.type("Phone", "07700 900666")
  tab.click("Enter and hold payments")
  expect tab.texts(css("hgroup .badge")) == ["Needs a call", "On hold"]
  expect tab.texts(css(".to-phone h2, .to-phone strong")) == ["Safe to phone", "Dana"]
  expect tab.texts(css(".not-to-phone h2, .not-to-phone strong"))
    == ["Can't confirm this request", "Mal"]
}

fn confirm_it(tab: BrowserTab) {
  tab.click("Acme · CR-1")
  expect tab.texts(css(".new-account .digits")) == ["•••• 0010"]
  tab.click("Record a call to Dana")
  tab.click("They read out a new account")
  tab.type("The IBAN, or bank code and account number, that you heard", "11110010")
  tab.click("Save the call")
  expect tab.texts(css("h1 .badge")) == ["Needs release"]
}

fn release_it(tab: BrowserTab) {
  tab.click("Acme · CR-1")
  tab.click("Release…")
  expect tab.texts(css("dialog .digits")) == ["11110010"]
  expect tab.texts(css("dialog .warnings li")) == [
    "Dana was added less than 30 days before this request, by the clerk who entered it.",
    "The request names its own contact to phone.",
  ]
  tab.click("Release")
  expect tab.texts(css("hgroup .badge")) == ["Released", "Clear to pay"]
}

const run_file = """
  Vendor number,Account,Amount
  00123,11110010,1250.00
  00123,55550001,80.00
  """

fn check_a_run(tab: BrowserTab) {
  tab.click("Payment runs")
  tab.add_file("run.csv", "text/csv", run_file.bytes)
  tab.type(css("input[type=file]"), "run.csv")
  tab.click("PR-1")
  expect tab.texts(css(".stopped td"))[..2] == ["3", "Wrong account"]
  expect tab.texts(css(".to-pay td"))[..2] == ["2", "Pay"]

  tab.click("Approve…")
  expect tab.has_text(css("dialog"), "That's 1 payment, for 1,250.00.")
  tab.click("Approve")
  address = tab.attribute("Download for the bank", "href") else panic("it's a link")
  expect signed_in("cleo").get(address).body
    == "Vendor number,Account,Amount\r\n00123,11110010,1250.00\r\n"
}

test "README's example goes from an empty register to a checked payment run" with test_tabs {
  set_time_limit(2m)
  play(() => {
    tab = open_tab("/")
    invite_the_team(tab)
    sign_in_by_form(tab, "ann", "a-password")
    add_acme_and_dana(tab)
    enter_the_request(tab)
    switch_to(tab, "bo")
    confirm_it(tab)
    switch_to(tab, "cleo")
    release_it(tab)
    check_a_run(tab)
  })
}
