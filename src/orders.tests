// The words that each role gets for an order that is refused.
import server/scenarios
import ./scene { reply_to, send, sign_on, start_day, wait_until, with_server }

test "a dispatcher is told why an order can't be carried out" with scenarios {
  with_server(() => {
    start_day([("ann", "dispatcher")])
    _ = send("ann", "off KL\n")
    for (line, reply) in [
      ("start", "No: the shift has already begun."),
      ("off KL", "No: that span is already off."),
      ("fly KP", "No: you have no helicopter."),
      ("mend", "No: only a worker can do that."),
      ("detach", "No: you aren't attached to a span."),
      ("fly zz", "Fly to a span, such as KP, or to a place, such as Port."),
      ("role pilot dodo", "The helicopters are Kestrel, Osprey and Petrel."),
    ] {
      expect send("ann", "{line}\n") == "{reply}\n"
    }
  })
}

test "a worker is told why she can't fly or hoist" with scenarios {
  with_server(() => {
    start_day([("ann", "worker")])
    expect send("ann", "fly Port\n") == "No: you're already there.\n"
    expect send("ann", "hoist\n") == "No: your helicopter isn't hovering at a span.\n"
    _ = send("ann", "fly KP\n")
    wait_until("14:02")
    expect reply_to("ann", "hoist") == "No: nobody is attached to this span."
  })
}

test "the crew is told what it can't do while two workers are on a span" with scenarios {
  with_server(() => {
    sign_on(["ann", "bo", "cy", "val"])
    _ = send("bo", "role worker\n")
    _ = send("ann", "role worker\nstart\nfly KP\n")
    wait_until("14:02")
    _ = send("ann", "off KP\nattach\n")
    _ = send("bo", "attach\n")
    expect reply_to("ann", "on KP") == "No: that span is locked out, with ann and bo attached."
    expect reply_to("ann", "role watcher") == "No: you're still attached to a span."
    expect reply_to("cy", "role worker")
      == "No: that helicopter is in the air, so wait for it to land or name another."
    expect reply_to("ann", "fly Port")
      == "[14:02] Kestrel is flying to Port, 2 min away, with 490 L."
    expect reply_to("ann", "detach") == "No: no helicopter is hovering here to pick you up."
  })
}
