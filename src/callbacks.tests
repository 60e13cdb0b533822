import server/scenarios
import ./fixtures { Team, person }
import ./main { play }
import ./queue

with scenarios

// Dana confirms CR-1, which brings Mal, who confirms CR-2.
fn two_changes() -> Team {
  team = Team()
  team.complete("11110010", 0, person("Mal", "07700 900666"))
  team.complete("11110011", 1)
  team
}

test "a denial of a released change holds it, and the changes that relied on it" {
  play(() => {
    team = two_changes()
    clerk = if each(true, false) { copy team.ann } else { copy team.bo }
    expect clerk.send(Server.callbacks.record(1, 0, :denied, "")) is :denied
    expect team.case(1).stage is :disputed and team.case(2).stage is :back_on_hold
    expect team.cleo.send(Server.queue.open()).mine.map(it => it.request.number) == [1]
    expect team.safe_names() == ["Dana"] and team.account_on_record() == fixtures.first_number
    expect team.bo.get("/hold-list.csv").body.lines()[1..] == ["V-100,Acme,CR-1 CR-2"]
  })
}

test "the clerk who entered a request can record its denial, and no other call" {
  play(() => {
    team = Team()
    _ = team.enter("11110010")
    for answer in [Answer.read_out("11110010"), :read_out("11110011"), :no_answer] {
      expect team.ann.send(Server.callbacks.record(1, 0, answer, "")) fails e
        and e.message.starts_with("You entered this request")
    }

    denial = Server.callbacks.record(1, 0, :denied, "")
    expect team.ann.send(denial) is :denied
    expect team.case(1).stage is :disputed
    team.rule(1, each(:close, :fraud))
    expect team.ann.send(denial) fails e and e.message == "This request is no longer open."
  })
}
