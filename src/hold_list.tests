import server/scenarios { anonymous }
import ./fixtures { Team, add_supplier }
import ./main { play }

test "the hold list has just the suppliers on hold, and a visitor can't get it" with scenarios {
  play(() => {
    team = Team.with_three_changes()
    _ = add_supplier(team.ann, "Birch", "V-200")
    team.rule(1, :fraud)
    expect team.bo.get("/hold-list.csv").body.lines()[1..] == ["V-100,Acme,CR-2 CR-3"]
    expect anonymous().get("/hold-list.csv").status() == 401
  })
}
