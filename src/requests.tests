import tasks
import server/scenarios { kill, start }
import ./fixtures { Team, arrival, bank_details, person }
import ./main { play }

with scenarios

test "a request's contact isn't safe to phone, and nor is anyone they introduce" {
  play(() => {
    team = Team()
    _ = team.enter("11111111", person("Mal", "07700 900666"))
    team.add_contact(:contact(1), "Mal's boss", "07700 900667")
    team.add_contact(:contact(0), "Dana's deputy", "020 7946 0002")
    expect team.safe_names() == ["Dana", "Dana's deputy"]
    expect team.add_contact(:independent(:contract), "Mel", "+44 7700 900 666") fails e
      and e.message.contains("can't be added as a trusted contact")
  })
}

test "a request can't have arrived in the future" {
  play(() => {
    team = Team()
    entering =
      Server.requests.enter(team.acme, bank_details("11111111"), arrival("2027-03-02"), none)
    expect team.ann.send(entering) fails e and e.message == "That date is in the future."
  })
}

test "of two clerks who enter the same request at once, one is told that it's there" {
  play(() => {
    team = Team()
    clerks = [copy team.ann, copy team.bo]
    entering = Server.requests.enter(team.acme, bank_details("11111111"), arrival(), none)
    replies = tasks.map_index(2, i => clerks[i].post_call(entering))
    expect replies.count(reply => reply.contains("CR-1 already asks for that account")) == 1
    expect team.ann.send(Server.requests.list()).size == 1
  })
}

test "a request is entered once, even if it's sent again after a restart" {
  play(() => {
    team = Team()
    same_call = team.ann.with_header("idempotency-key", "k1")
    entering = Server.requests.enter(team.acme, bank_details("11111111"), arrival(), none)
    expect same_call.send(entering) == 1
    kill()
    start([])
    expect same_call.send(entering) == 1
    expect team.enter("22222222") == 2
  })
}
