import server/scenarios
import ./scene { reply_to, report_for, send, sign_on, start_day, with_server }

test "a watcher tries shares before the day starts, and changes nothing" with scenarios {
  with_server(() => {
    sign_on(["ann"])
    expect report_for("ann") == "Day 1: 100.0% of the demand met.\nNo village has gone short."
    before = send("ann", "board\nspans\n")
    expect send("ann", "whatif lantern=80 KP kelpie=90 kelpie=50\n").lines() == [
      "With KP off, Kelpie at 50%, Lantern at 80%, at the present wear:",
      "  14:00  no overload, busiest IL 67%",
      "  19:00  OVERLOADED IL 223%, IT 163%",
    ]
    expect send("ann", "board\nspans\n") == before
    expect reply_to("ann", "role dispatcher\nration kelpie 50")
      == "No: the shift hasn't begun, so type start when the crew is ready."
  })
}

test "a watcher tries a share for the island, and a named village keeps its own" with scenarios {
  with_server(() => {
    sign_on(["ann"])
    before = send("ann", "board\nspans\n")
    expect send("ann", "whatif kelpie=50 all=90 KP all=80\n").lines() == [
      "With KP off, the island at 80%, Kelpie at 50%, at the present wear:",
      "  14:00  no overload, busiest IL 67%",
      "  19:00  OVERLOADED IL 223%, IT 163%",
    ]
    expect send("ann", "board\nspans\n") == before
  })
}

test "whatif accepts the shares that the island and a village already have" with scenarios {
  with_server(() => {
    start_day([("ann", "dispatcher")])
    _ = send("ann", "ration all 80\n")
    expect send("ann", "ration kelpie 80\n") == "No: Kelpie is already at 80%.\n"
    expect send("ann", "whatif all=80 kelpie=80\n").lines() == [
      "With the island at 80%, Kelpie at 80%, at the present wear:",
      "  14:00  no overload, busiest IT 40%",
      "  19:00  OVERLOADED IT 109%",
    ]
  })
}
