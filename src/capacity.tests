import server/scenarios { anonymous }
import ./account { joined, signed_in }
import ./main { play, week }

test "a new calendar has two years of weeks, none with any room" with scenarios {
  play(() => {
    coming = signed_in("editor").send(Server.capacity.coming_weeks())
    expect coming.size == 105 and coming[0].week == week(0) and coming[104].week == week(104)
    expect coming.all(it => it.capacity == 0 and not it.is_entered)
  })
}

test "only the editor sees her weeks" with scenarios {
  play(() => {
    expect joined("ann").send(Server.capacity.coming_weeks()) fails e and e.kind is :forbidden
    expect anonymous().send(Server.capacity.coming_weeks()) fails e and e.kind is :signed_out
  })
}
