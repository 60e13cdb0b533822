import random
import tasks
import test_tabs { BrowserTab, css }
import unicode
import server/scenarios { kill, start, wait }
import ./fixtures { Team, acme_and_birch, arrival, bank_details, person, x }
import ./main { play }
import ./people
import ./suppliers

with scenarios

test "a request's contact isn't safe to phone, and nor is anyone they introduce" {
  play(() => {
    team = Team()
    _ = team.enter("11111111", person("Mal", "07700 900666"))
    team.add_contact(:contact(1), "Mal's boss", "07700 900667")
    team.add_contact(:contact(0), "Dana's deputy", "020 7946 0002")
    expect team.safe_names() == ["Dana", "Dana's deputy"]
    expect team.add_contact(:independent(:contract), "Mel", "+44 7700 900 666") fails e
      and e.message.contains("only be trusted if another clerk finds it")
  })
}

test "a request can't have arrived in the future" {
  play(() => {
    team = Team()
    entering =
      Server.requests.enter(team.supplier_id, bank_details("11111111"), arrival("2027-03-02"), none)
    expect team.ann.send(entering) fails e and e.message == "That date is in the future."
  })
}

test "of two clerks who enter the same request at once, one is told that it's there" {
  play(() => {
    team = Team()
    clerks = [copy team.ann, copy team.bo]
    entering = Server.requests.enter(team.supplier_id, bank_details("11111111"), arrival(), none)
    replies = tasks.map_index(2, i => clerks[i].post_call(entering))
    expect replies.count(reply => reply.contains("CR-1 already asks for that account")) == 1
    expect team.ann.send(Server.requests.list()).size == 1
  })
}

test "a request is entered once, even if it's sent again after a restart" {
  play(() => {
    team = Team()
    same_call = team.ann.with_header("idempotency-key", "k1")
    entering = Server.requests.enter(team.supplier_id, bank_details("11111111"), arrival(), none)
    expect same_call.send(entering) == 1
    kill()
    start([])
    expect same_call.send(entering) == 1
    expect team.enter("22222222") == 2
  })
}

test "a clerk enters a request with its contact, though the reply is lost" with test_tabs {
  play(() => {
    team = Team()
    tab = team.ann.open_tab("/requests")
    expect tab.is_visible("No requests have been entered yet.")
    tab.click("Enter a request")
    tab.type("Supplier", "acm")
    tab.press("enter")
    fixtures.fill_account(tab, "DE89 3704 0044 0532 0130 00")
    tab.type("By", "letter")
    tab.type("Who it says it's from", "Mal at Acme")
    tab.click("It gives a phone number")
    tab.type("Contact's name", "Mal")
    tab.type("Phone", "07700 900666")
    tab.set_network(:lost_reply(1))
    tab.click("Enter and hold payments")
    wait(45s)
    expect tab.texts(css("hgroup .badge")) == ["Needs a call", "On hold"]
    expect tab.texts(css(".arrival dd")) == ["Letter", "Mal at Acme", "Mar 1, 2027"]
    expect tab.texts(css(".not-to-phone strong")) == ["Mal"]
    expect team.ann.send(Server.requests.list()).size == 1
  })
}

test "a request needn't name a contact, and a link can choose its supplier" with test_tabs {
  play(() => {
    team = Team()
    tab = team.ann.open_tab("/new-request?supplier={team.supplier_id}")
    fixtures.fill_account(tab, "11111111")
    tab.type("Who it says it's from", "Dana")
    tab.click("Enter and hold payments")
    expect tab.address() == "/requests/1" and tab.count(css(".contact")) == 1
  })
}

fn offered(tab: BrowserTab) -> List<Text> { tab.texts(css("[role=option]")) }

test "a search lists only the suppliers that match, and holds the one that's picked"
    with test_tabs {
  play(() => {
    (acme, _) = acme_and_birch()
    _ = fixtures.add_supplier(acme.ann, "Cedar", "V-20")
    tab = acme.ann.open_tab("/new-request")
    fixtures.fill_account(tab, x)
    tab.type("Who it says it's from", "Dana")
    tab.type("Supplier", "zzz")
    expect offered(tab).is_empty() and tab.is_visible("No supplier matches that.")
    tab.press("enter")
    tab.click("Enter and hold payments")
    expect tab.value("Supplier") == "zzz" and acme.ann.send(Server.requests.list()).is_empty()

    tab.type("Supplier", " v-20")
    expect offered(tab) == ["Cedar (V-20)", "Birch (V-200)"]
    tab.press("enter")
    expect tab.value("Supplier") == "Cedar (V-20)"

    tab.type("Supplier", "birch")
    expect offered(tab) == ["Birch (V-200)"]
    tab.press("enter")
    tab.click("Enter and hold payments")
    expect acme.ann.send(Server.requests.list()).map(it => copy it.supplier) == ["Birch"]
    held = acme.ann.send(Server.suppliers.list()).filter(it => it.is_on_hold)
    expect held.map(it => copy it.name) == ["Birch"]

    tab.visit("/suppliers/{acme.supplier_id}")
    tab.click("Enter a request")
    expect tab.value("Supplier") == "Acme (00123)"
  })
}

test "typing over a chosen supplier without picking another saves no request" with test_tabs {
  play(() => {
    acme = acme_and_birch().0
    tab = acme.ann.open_tab("/suppliers/{acme.supplier_id}")
    tab.click("Enter a request")
    tab.type("Supplier", "birch")
    fixtures.fill_account(tab, x)
    tab.type("Who it says it's from", "Dana")
    tab.click("Enter and hold payments")
    expect tab.is_visible("Choose one of the options.")
    expect acme.ann.send(Server.requests.list()).is_empty()
  })
}

// Names and vendor numbers that are parts of each other, in the order that they're added.
const lookalikes: List<(Text, Text)> = [
  ("Acme", "V-100"), ("Café V-1", "V-10"), ("Cafe", "v-1"), ("ACME Birch", "100"), ("Birch", "10"),
]

// Part of a label or a vendor number, in any case, and perhaps with spaces or a typo.
fn random_search(edit rng: random.Rng) -> Text {
  (name, number) = lookalikes[rng.below(lookalikes.size)]
  var letters = List<Text>()
  for char in "{name} ({number})".chars { letters.push("{char}") }
  start = rng.below(letters.size)
  part = letters[start..start + rng.below(letters.size - start + 1)].join("")
  words: Text = [copy part, copy number, copy name, "{part}z", ""][rng.below(5)]
  cased: Text = [copy words, unicode.upper(words), unicode.lower(words)][rng.below(3)]
  "{" ".repeat(rng.below(2))}{cased}{" ".repeat(rng.below(2))}"
}

fn labels_for(typed: Str) -> List<Text> {
  wanted = unicode.lower(typed.trim())
  var labels = List<Text>()
  for (name, number) in lookalikes {
    label: Text = "{name} ({number})"
    if unicode.lower(number) == wanted {
      labels.insert(0, label)
    } else if unicode.lower(label).contains(wanted) {
      labels.push(label)
    }
  }

  labels
}

test "whatever is typed or pressed, the search offers and picks only what the field matches"
    with test_tabs {
  set_time_limit(2m)
  seed = each(0..8)
  play(() => {
    ann = people.invited("ann").0
    var ids = List<Text>(), rng = random.new(seed)
    for (name, number) in lookalikes { ids.push(fixtures.add_supplier(ann, name, number)) }
    tab = ann.open_tab("/new-request?supplier={ids[rng.below(ids.size)]}")
    for _ in 0..40 {
      before = tab.value("Supplier")
      match rng.below(7) {
        0 => tab.click("Supplier")
        1 => tab.press_in("Supplier", "escape")
        2 => tab.press_in("Supplier", ["up", "down"][rng.below(2)])
        3 => {
          tab.press_in("Supplier", "enter")
          expect (labels_for(before) + [copy before]).has(tab.value("Supplier"))
        }
        else => {
          typed = random_search(edit rng)
          tab.type("Supplier", typed)

          // Emptying an empty field doesn't open its list.
          if before.is_empty() and typed.is_blank() { tab.click("Supplier") }
          expect offered(tab) == labels_for(typed)
          if typed.is_blank() or rng.below(2) == 0 { continue }
          picked = labels_for(typed).first() else tab.value("Supplier")
          tab.press("enter")
          expect tab.value("Supplier") == picked
        }
      }

      expect offered(tab).is_empty() or offered(tab) == labels_for(tab.value("Supplier"))
    }
  })
}

test "requests are listed newest first, with CR-10 above CR-9" with test_tabs {
  play(() => {
    team = Team()
    for number in 1..=10 { _ = team.enter(number.zero_pad(8)) }
    tab = team.cleo.open_tab("/requests")
    expect tab.texts(css("td"))[..7]
      == ["CR-10", "Acme", "Needs a call", "Westbank •••• 0010", "Feb 26, 2027", "ann", "CR-9"]
    expect not tab.is_visible("Enter a request")
  })
}
