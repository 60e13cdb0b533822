import tasks
import server/scenarios { kill, start }
import ./account { signed_in }
import ./callbacks
import ./fixtures { Team, person }
import ./main { play }
import ./people { give_role }
import ./review

with scenarios

fn stages(team: Team) -> List<Stage> { [1, 2, 3].map(number => team.case(number).stage) }

test "a call confirms a change only if the contact reads out its number" {
  play(() => {
    team = Team()
    request = team.enter("20-45-77 31926819")
    expect team.phone(request, 0, "20-45-78 31926819") is :mismatch
    expect team.phone(request, 0, fixtures.first_number) is :mismatch
    expect team.release(request) fails e and e.message.contains("hasn't been confirmed")
    expect team.phone(request, 0, "204577 3192 6819") is :confirmed
  })
}

test "the server refuses a call to a request's own contact, or by the clerk who entered it" {
  play(() => {
    team = Team()
    request = team.enter("11111111", person("Mal", "07700 900666"))
    team.add_contact(:contact(1), "Mal's boss", "07700 900667")
    for contact in [1, 2] {
      expect team.phone(request, contact, "11111111") fails e
        and e.message.contains("can never confirm it")
    }

    calling = Server.callbacks.record(request, 0, :read_out("11111111"), "")
    expect team.ann.send(calling) fails e and e.message.contains("You entered this request")
  })
}

test "a clerk who is promoted can't release what they entered or confirmed" {
  play(() => {
    team = Team()
    _ = team.phone(team.enter("11111111"), 0, "11111111")
    for (name, refusal) in [("ann", "You entered"), ("bo", "You recorded")] {
      give_role(name, :controller)
      promoted = signed_in(name)
      options = promoted.send(Server.review.of_request(1)).options
      expect not options.may_release
        and options.obstacle is some(shown)
        and shown.starts_with(refusal)
      expect promoted.send(Server.decisions.release(Seen.of(team.case(1)), "")) fails e
        and e.message.starts_with(refusal)
    }
  })
}

test "fraud puts the whole chain back on hold, and that lasts through a restart" {
  play(() => {
    team = Team.with_three_changes()
    team.rule(1, :fraud)
    kill()
    start([])
    expect stages(team) == [:fraudulent, :back_on_hold, :back_on_hold]
    expect team.safe_names() == ["Dana"]
  })
}

test "a crash never leaves a fraud marked without its holds" {
  set_time_limit(3m)
  play(() => {
    team = Team.with_three_changes()
    marking = Server.decisions.rule_against(Seen.of(team.case(1)), :fraud, "The bank told us.")
    _ = simulate(() => team.cleo.post_call(marking))
    found = stages(team)
    expect found == [:fraudulent, :back_on_hold, :back_on_hold]
      or found == [:released, :released, :released]
  })
}

test "a release that races with the fraud that it relies on ends on hold" {
  set_time_limit(3m)
  play(() => {
    team = Team()
    team.complete("11111111", 0, person("Mal", "07700 900666"))
    _ = team.phone(team.enter("22222222"), 1, "22222222")
    controllers = [copy team.cleo, people.invited("di", :controller).0]
    racing = [
      Server.decisions.release(Seen.of(team.case(2)), ""),
      Server.decisions.rule_against(Seen.of(team.case(1)), :fraud, "The bank told us."),
    ]

    _ = simulate(only: [], () => tasks.map_index(2, i => controllers[i].post_call(racing[i])))
    expect team.case(1).stage is :fraudulent and team.case(2).stage is :back_on_hold
  })
}

test "a controller can't release on the strength of a call that they haven't seen" {
  play(() => {
    team = Team()
    _ = team.phone(team.enter("11111111"), 0, "11111111")
    seen = Seen.of(team.case(1))
    team.rule(1, :send_back)
    _ = team.phone(1, 0, "11111111")
    expect team.cleo.send(Server.decisions.release(seen, "")) fails e
      and e.code == "changed_elsewhere"
  })
}
