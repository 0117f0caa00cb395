// Connections, and the people file.
import server/scenarios { checkpoint, send_sigterm, start, wait, write_bytes, write_file }
import ../main { people_file, with_server }
import ./setups { with_chain_of_two, with_vet_deputy }
import ./steps { hello, reach, receive, send, sign_in, sign_in_on }

with scenarios

// ## Connections

test "nothing is run without a valid token" {
  with_server(() => {
    reply = write_bytes("stranger", "{each("HELLO wrong", "HORSES", "")}\nBOARD star ann\n", 1s)
    expect reply.bytes() == "BYE unauthorized\n"
    expect reply.is_closed()
    expect sign_in("meg") == "OK meg manager"
    expect send("meg", "HORSES") == "OK"
  })
}

test "a line that's too long ends the connection, and other mistakes don't" {
  with_server(() => {
    _ = sign_in("meg")
    expect send("meg", "GALLOP") == "ERR unknown"
    expect send("meg", "BOARD star") == "ERR usage"
    expect send("meg", "BOARD Star ann") == "ERR usage"
    expect send("meg", "x".repeat(1_025)) == "BYE too_long"
  })
}

test "a person's new connection replaces their old one" {
  with_server(() => {
    _ = sign_in("meg")
    expect send("meg", "BOARD star meg") == "OK"
    expect sign_in_on("tablet", "meg") == "OK meg manager"
    expect receive("meg") == "BYE replaced"
    expect send("tablet", "WHO star vet 1") == "PERSON meg ready\nOK"
  })
}

test "a shutdown says goodbye, and a call's id isn't used again" {
  with_chain_of_two(() => {
    reach("ann", 1, "80")
    since = checkpoint()
    send_sigterm()
    expect since.exit_codes() == [0]
    expect receive("hal").ends_with("BYE shutdown")

    start([])
    _ = sign_in_on("tablet", "hal")
    expect send("tablet", "CALL star vet 80 routine lame") == "* WAITING 2 nobody\nOK 2"
  })
}

// ## The people file

test "a change to the people file applies to open connections" {
  with_server(() => {
    expect sign_in("meg") == "OK meg manager"
    write_file("people", "meg 0 meg-0123456789abcdef\ndee 7 dee-0123456789abcdef\n")
    wait(3s)
    expect send("meg", "BOARD star meg") == "BYE unauthorized"
    expect sign_in("dee") == "BYE unauthorized"
  })
}

test "a people file with a malformed line is ignored until it's mended" {
  with_vet_deputy(() => {
    without_bo = people_file.replace("bo 0 bo-0123456789abcdef\n", "")
    write_file("people", without_bo + "dee 0\n")
    wait(3s)
    expect send("bo", "HORSES") == "OK"
    expect send("ann", "DELEGATE ann dee vet 5 2027-01-01 2099-12-31") == "ERR no_person"

    write_file("people", without_bo)
    expect write_bytes("bo", "", 3s).bytes() == "BYE unauthorized\n"
    expect send("ann", "DELEGATIONS ann")
      == "DELEGATION 1 ann bo vet 300.00 2027-01-01 2099-12-31 0.00\nOK"
  })
}

test "a token has the role on its own line, whatever the person's other tokens have" {
  with_server(() => {
    lines = [
      "hal 1 hal-0123456789abcdef",
      "hal 2 office-0123456789abcdef",
      "hal 7 lost-0123456789abcdef",
    ]
    write_file("people", lines.join("\n"))
    wait(3s)
    expect send("thief", hello("lost")) == "BYE unauthorized"
    expect sign_in("hal") == "OK hal hand"
    expect send("office", hello("office")) == "OK hal manager"
  })
}

test "someone who is taken out of the people file hears no more" {
  with_chain_of_two(() => {
    _ = send("hal", "CALL star vet 80 routine lame")
    expect send("ann", "ANSWER 1").ends_with("OK 80.00")
    write_file("people", people_file.replace("ann 0", "# ann 0"))
    wait(3s)
    _ = send("hal", "SAY 1 still there?")
    expect receive("ann") == "BYE unauthorized"
    expect receive("bo").starts_with("* RING 1")
  })
}

test "a call moves on from someone who is taken out of the people file, though nobody speaks" {
  with_chain_of_two(() => {
    reach("bo", 1, "80")
    write_file("people", people_file.replace("bo 0", "# bo 0"))
    wait(3s)
    expect receive("bo") == "BYE unauthorized"
    expect receive("hal") == "* LEFT 1 bo\n* RINGING 1 ann"
  })
}
