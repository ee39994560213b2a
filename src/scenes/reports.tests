// An administrator's questions about the plan.
import server/scenarios
import /src/main { with_plan }
import ./helpers/phones { send }
import ./helpers/plans { clinics }

with scenarios

test "an administrator can ask about each site's numbers" {
  with_plan(clinics, () => {
    expect send("admin", "AMBIGUOUS north") == "OK 1\n20 rings north/20 after waiting for 201"
    expect send("admin", "HIDDEN south") == "OK 0"
    expect send("admin", "HIDDEN north")
      == "OK 2\n201 for north/201 is behind 20 after a pause\n9991 for north/9991 is behind 999 always"
    expect send("admin", "UNREACHABLE north") == "OK 1\nnorth/9991 has no number but *1*9991*"
    expect send("admin", each("HIDDEN west", "HIDDEN North")) == "ERR no_such_site"
  })
}
