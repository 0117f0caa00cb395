// The stables that scenes start from. Each adds to one that comes before it.
import server/scenarios { close }
import ../main { with_server }
import ./steps { colic_ring, reach, receive, send, set_clock, sign_in }

// It's noon, and Ann owns Star. All but Ida are connected.
fn with_star_boarded(scenario: fn()) {
  with_server(() => {
    set_clock("2027-01-07T12:00:00-05:00")
    for name in ["meg", "hal", "ann", "bo", "cy"] { expect sign_in(name).starts_with("OK") }
    expect send("meg", "BOARD star ann") == "OK"
    scenario()
  })
}

// Ann lets Bo spend 300.00.
pub fn with_one_deputy(scenario: fn()) {
  with_star_boarded(() => {
    expect send("ann", "DELEGATE ann bo all 300 2027-01-01 2027-01-31") == "OK 1"
    scenario()
  })
}

// Bo also lets Cy spend 100.00.
pub fn with_chain_of_two(scenario: fn()) {
  with_one_deputy(() => {
    expect send("bo", "DELEGATE ann cy all 100 2027-01-01 2027-01-31") == "OK 2"
    scenario()
  })
}

// Ann has passed an urgent call on, and Bo has answered it.
pub fn with_bo_on_the_call(scenario: fn()) {
  with_one_deputy(() => {
    _ = send("hal", "CALL star vet 200 urgent colic")
    expect send("ann", "HANGUP 1") == "{colic_ring}\nOK"
    expect send("bo", "ANSWER 1") == "{colic_ring}\n* FOUND 1 bo\nOK 200.00"
    _ = receive("hal")
    scenario()
  })
}

// The stable of `with_one_deputy`, but only the hands Hal and Ida are connected.
pub fn with_hands_alone(scenario: fn()) {
  with_one_deputy(() => {
    for name in ["meg", "ann", "bo", "cy"] { close(name) }
    expect sign_in("ida") == "OK ida hand"
    scenario()
  })
}

// Ann lets Bo spend 300.00 on the vet alone, and Ida is connected too.
pub fn with_vet_deputy(scenario: fn()) {
  with_star_boarded(() => {
    expect sign_in("ida") == "OK ida hand"
    expect send("ann", "DELEGATE ann bo vet 300 2027-01-01 2099-12-31") == "OK 1"
    scenario()
  })
}

// Ann lets Bo spend 300.00 on the vet, and Bo lets Cy spend 200.00. Cy has approved call 1, for
// 120.00. Ann is quiet all day.
pub fn with_120_spent(scenario: fn()) {
  with_star_boarded(() => {
    expect send("ann", "DELEGATE ann bo vet 300 2027-01-01 2099-12-31") == "OK 1"
    expect send("bo", "DELEGATE ann cy vet 200 2027-01-01 2099-12-31") == "OK 2"
    reach("cy", 1, "120")
    expect send("cy", "APPROVE 1 120").ends_with("OK")
    expect receive("hal") == "* DECIDED 1 approved 120.00 cy"
    expect send("ann", "QUIET 00:00 00:00") == "OK"
    scenario()
  })
}

// Ann's listing of those two delegations.
pub fn listing_with_limits(bos: Str, cys: Str) -> Text {
  rest = "2027-01-01 2099-12-31 120.00"
  "DELEGATION 1 ann bo vet {bos} {rest}\nDELEGATION 2 bo cy vet {cys} {rest}\nOK"
}
