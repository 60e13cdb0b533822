import test_tabs { css }
import server/scenarios { becomes_true, wait }
import ./account { signed_in }
import ./callbacks
import ./fixtures { acme_and_birch, acmes_account, birchs_account, x }
import ./main { play }
import ./people { invited }
import ./review
import ./run_fixtures { approve, cancel, load }

with scenarios

test "a fraud's dialog and its page list what was approved for its account" with test_tabs {
  play(() => {
    acme = acme_and_birch().0
    acme.complete(x, 0)
    approve(acme, load(acme, ["00123,{x},100", "V-200,{birchs_account},20"]))
    second = load(acme, ["00123,{x},250.50", "V-200,{x},7"])
    wait(24h)
    approve(acme, second)
    approve(acme, load(acme, ["00123,{x},1"]))
    cancel(acme, 3)
    _ = load(acme, ["00123,{x},2"])
    _ = acme.ann.send(Server.callbacks.record(1, 0, :denied, ""))

    listed: List<Text> = [
      "PR-1", "Mar 1, 2027", "Acme", "100.00", "PR-2", "Mar 2, 2027", "Acme", "250.50",
    ]
    tab = acme.cleo.open_tab("/requests/1")
    tab.click("Close…")
    expect tab.count(css("dialog .recall")) == 0
    tab.click("Cancel")
    tab.click("Mark fraudulent…")
    expect tab.texts(css("dialog .recall td")) == listed and tab.is_focused("Reason")
    expect tab.texts(css("dialog .total")) == ["Total: 350.50"]
    tab.type("Reason", "Dana denied it.")
    tab.click("Mark fraudulent")
    for reader in [tab, invited("flo", :auditor).0.open_tab("/requests/1")] {
      expect reader.texts(css("h1 .badge")) == ["Fraudulent"]
      expect reader.texts(css(".recall td")) == listed
      expect reader.texts(css(".total")) == ["Total: 350.50"]
    }

    expect acme.ann.open_tab("/requests/1").count(css(".recall")) == 0
    for outsider in [copy acme.ann, signed_in("admin")] {
      expect outsider.send(Server.review.of_request(1)).recall is none
    }
  })
}

test "a recall lists other suppliers' payments, and a change to it doesn't refuse the verdict"
    with test_tabs {
  play(() => {
    acme = acme_and_birch().0
    tab = acme.cleo.open_tab("/requests/{acme.enter(birchs_account)}")
    tab.click("Mark fraudulent…")
    tab.type("Reason", "The bank told us.")
    expect tab.has_text(css("dialog .recall"), "There are none.")
    approve(acme, load(acme, [
      "V-200,{birchs_account},20",
      "00123,{acmes_account},1",
      "V-200,{birchs_account},20",
    ]))
    if each(true, false) {
      expect becomes_true(15s, () => tab.texts(css("dialog .total")) == ["Total: 40.00"])
    }

    tab.click("Mark fraudulent")
    expect acme.case(1).stage is :fraudulent
    expect tab.texts(css(".recall td:nth-child(3)")) == ["Birch", "Birch"]
  })
}

test "a long recall can be paged through in the dialog, without giving the verdict" with test_tabs {
  play(() => {
    acme = acme_and_birch().0
    approve(acme, load(acme, List.filled(30, "V-200,55550002,1")))
    tab = acme.cleo.open_tab("/requests/{acme.enter(birchs_account)}")
    tab.click("Mark fraudulent…")
    tab.type("Reason", "The bank told us.")
    tab.click(css("dialog th button", text: "Amount"))
    tab.click(css("dialog [aria-label='Next page']"))
    expect tab.count(css("dialog tbody tr")) == 5 and tab.has_text(css("dialog .total"), "30.00")
    expect acme.case(1).stage is :needs_call
  })
}
