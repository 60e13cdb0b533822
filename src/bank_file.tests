import csv
import test_tabs { css }
import server/scenarios { becomes_true, kill, start }
import ./activity
import ./callbacks
import ./fixtures { Team, acme_and_birch, acmes_account, birchs_account, x, y }
import ./main { play }
import ./run_fixtures { approve, cancel, header, load, upload }
import ./run_review
import ./runs

with scenarios

const address = "/runs/1/approved.csv"

test "the download has the header and the approved lines, with every cell as it came" {
  play(() => {
    acme = acme_and_birch().0
    _ = acme.cleo.send(Server.runs.load(upload(run_fixtures.mixed_file)))
    expect acme.cleo.get(address).status() == 409
    approve(acme, 1)
    reply = acme.cleo.get(address)
    expect csv.rows(reply.body, ',') == [
      ["Reference", "amount", "Vendor number", "ACCOUNT"],
      ["Inv 1, part", "100.10", "00123", "5555-0001"],
      ["Inv 2", "0.2", " v-200 ", "55550002"],
      ["Inv 5", "50", "00123", "55550001"],
    ]
    expect reply.header("cache-control") == "private, no-store"
    expect reply.header("content-disposition").contains("PR-1.csv")
    expect acme.cleo.get("/runs/2/approved.csv").status() == 404
  })
}

test "a formula and a byte that isn't UTF-8 go to the bank unchanged" {
  play(() => {
    acme = acme_and_birch().0
    file = concat(["{header},Name\r\n00123,{acmes_account},1,=M", [0xfc], "ller\r\n"])
    approve(acme, acme.cleo.send(Server.runs.load(upload(file))))
    expect acme.cleo.get(address).bytes() == file
  })
}

test "a line that was stopped stays out of the download, though it could now be paid" {
  play(() => {
    (acme, birch) = acme_and_birch()
    _ = birch.enter(y)
    approve(acme, load(acme, ["00123,{acmes_account},10", "V-200,{birchs_account},20"]))
    for step in 0..3 {
      expect acme.cleo.get(address).body == "{header}\r\n00123,{acmes_account},10\r\n"
      if step == 0 {
        birch.rule(1, :close)
      } else {
        kill()
        start([])
      }
    }
  })
}

test "the page says which approved payment would now be stopped, and the download is refused"
    with test_tabs {
  play(() => {
    acme = acme_and_birch().0
    acme.complete(x, 0)
    approve(acme, load(acme, ["00123,{x},100", "V-200,{birchs_account},20"]))
    tab = acme.cleo.open_tab("/runs/1")
    expect tab.attribute("Download for the bank", "href") == address
    _ = acme.ann.send(Server.callbacks.record(1, 0, :denied, ""))
    expect becomes_true(15s, () => not tab.is_visible("Download for the bank"))
    expect tab.texts(css(".now-stopped td"))
      == ["2", "On hold", "00123", "Acme", x, "100.00", "It's waiting on CR-1"]
    expect tab.texts(css(".totals div:last-child dd")) == ["2", "120.00"]
    expect acme.cleo.get(address).text_at("error") == "The payment on line 2 would now be stopped."
  })
}

test "a new account or a fraud refuses the download, and a hold only while it lasts" {
  play(() => {
    (acme, birch) = acme_and_birch()
    approve(acme, load(acme, ["00123,{acmes_account},10"]))
    _ = acme.enter(x)
    expect acme.cleo.get(address).status() == 409
    acme.rule(1, :close)
    expect acme.cleo.get(address).status() == 200
    if each(true, false) {
      acme.complete(x, 0)
    } else {
      birch.rule(birch.enter(acmes_account), :fraud)
    }

    expect acme.cleo.get(address).status() == 409
  })
}

fn lines_now_stopped(team: Team) -> List<Int> {
  team.cleo.send(Server.run_review.one(1)).now_stopped.map(row => row.number)
}

test "the page lists each payment that would now be stopped, and the download names the first" {
  play(() => {
    (acme, birch) = acme_and_birch()
    approve(acme, load(acme, [
      "00123,{acmes_account},10",
      "V-200,{birchs_account},20.50",
      "00123,{birchs_account},7",
    ]))

    (_, _) = (acme.enter(x), birch.enter(y))
    expect lines_now_stopped(acme) == [2, 3]
    expect acme.cleo.get(address).text_at("error") == "The payment on line 2 would now be stopped."
    acme.rule(1, :close)
    expect lines_now_stopped(acme) == [3]
    expect acme.cleo.get(address).text_at("error") == "The payment on line 3 would now be stopped."
    cancel(acme, 1)
    expect lines_now_stopped(acme).is_empty()
    expect acme.cleo.send(Server.activity.all(none)).entries
      .any(entry => entry.text == "approved PR-1: 2 payments, for 30.50")
  })
}
