// Reports that contradict the plan, and the alarms that they raise.
import tasks
import server/scenarios
import ../main { east_plan, order, send, with_carton_held, with_server }

// ## Stray cartons

test "a withdrawn carton that's placed after all stops the cell" with scenarios {
  with_carton_held(() => {
    order("pause east")
    order("withdraw east a")
    order("resume east")
    expect send("r1", "placed a\n") == "ok\n"
    expect send("r2", "next\n") == "wait paused\n"
    plan = east_plan()
    expect plan.starts_with("plan east paused\nalarm a stray r1\npallet 1200 800 1500 building\n")
    expect plan.count(" a ") == 1

    expect send("ann", "resume east\nclear east a stray\n") == "err alarm\nok\n"
    expect send("r2", "next\n") == "wait paused\n"
    order("resume east")
    expect send("r2", "next\n").starts_with("place ")
  })
}

test "a withdrawn carton is still a stray once the next pallet has been opened" with scenarios {
  with_carton_held(() => {
    order("end east")
    order("withdraw east a")
    order("open east 1200 800 1500")
    expect send("r1", "placed a\n") == "ok\n"
    expect east_plan().starts_with("plan east paused\nalarm a stray r1\n")
  })
}

test "a carton that was rejected on the conveyor is a stray, even with no pallet" with scenarios {
  with_server(() => {
    order("due east 600 800 200 a b")
    order("withdraw east b")
    expect send("r1", "reject a\nplaced b\n") == "ok\nerr not_yours\n"
    expect send("r3", "placed a\n") == "err not_yours\n"
    expect send("bob", "watch east\n") == "ok\nplan east running\ndone\n"

    expect send("r2", "placed a\n") == "ok\n"
    expect send("bob", "") == "plan east paused\nalarm a stray r2\ndone\n"
    expect send("r1", "placed a\n") == "ok\n"
    expect send("bob", "") == ""
    expect send("ann", "clear west a stray\nclear east a stray\n") == "err no_alarm\nok\n"
    expect send("bob", "") == "plan east paused\ndone\n"
    expect send("r1", "placed a\n") == "ok\n"
    expect send("bob", "") == "plan east paused\nalarm a stray r1\ndone\n"
  })
}

test "placing a carton that's only due stops the cell, whether or not it's planned" with scenarios {
  with_server(() => {
    order("due east 600 800 200 a b c d")
    order("open east 1200 800 1500")
    expect send("r1", "placed zz\n") == "err not_yours\n"
    expect east_plan().starts_with("plan east running\npallet ")

    expect send("r1", "placed a\nplaced d\n") == "ok\nok\n"
    expect east_plan() == """
      plan east paused
      alarm a stray r1
      alarm d stray r1
      pallet 1200 800 1500 building
      layer 1
      planned a 600 800 200 0 0 0 0
      planned b 600 800 200 600 0 0 0
      due c 600 800 200
      due d 600 800 200
      done

      """
    expect send("r2", "next\n") == "wait paused\n" and send("ann", "resume east\n") == "err alarm\n"
  })
}

test "placing a carton that another robot holds or has placed stops the cell" with scenarios {
  with_carton_held(() => {
    expect send("r2", "placed a\n") == "ok\n"
    expect east_plan().starts_with("plan east paused\nalarm a stray r2\npallet ")
    expect east_plan().contains("\nheld a 600 800 200 0 0 0 0 r1\n")

    order("clear east a stray")
    order("resume east")
    expect send("r1", "next\nplaced a\nplaced a\n") == "place a 0 0 0 0\nok\nok\n"
    expect east_plan().starts_with("plan east running\npallet ")

    expect send("r2", "placed a\n") == "ok\n"
    expect east_plan().starts_with("plan east paused\nalarm a stray r2\npallet ")
    expect east_plan().contains("\nplaced a 600 800 200 0 0 0 0 r1\n")

    // Once it has gone with its pallet, the report says nothing about this one.
    order("clear east a stray")
    order("end east")
    order("open east 1200 800 1500")
    order("resume east")
    expect send("r2", "placed a\n") == "err not_yours\n"
    expect east_plan().starts_with("plan east running\npallet ")
  })
}

// ## Bad cartons

test "rejecting a carton that another robot holds stops the cell" with scenarios {
  with_carton_held(() => {
    expect send("r2", "reject a\nreject a\n") == "ok\nok\n"
    plan = east_plan()
    expect plan.starts_with("plan east paused\nalarm a bad r2\npallet ")
    expect plan.contains("\nheld a 600 800 200 0 0 0 0 r1\n")
    expect send("r1", "next\n") == "wait paused\n"

    order("clear east a bad")
    order("resume east")
    expect send("r1", "next\n") == "place a 0 0 0 0\n"
  })
}

test "rejecting a placed carton raises an alarm, which outlasts the pallet" with scenarios {
  with_carton_held(() => {
    expect send("r1", "placed a\nreject a\n") == "ok\nok\n"
    plan = east_plan()
    expect plan.starts_with("plan east paused\nalarm a bad r1\npallet ")
    expect plan.contains("\nplaced a 600 800 200 0 0 0 0 r1\n")

    order("end east")
    order("open east 1200 800 1500")
    next_plan = east_plan()
    expect next_plan.starts_with("plan east paused\nalarm a bad r1\npallet ")
    expect send("ann", "due east 600 800 200 e a\n") == "err duplicate\n"
    expect send("r2", "reject a\n") == "err unknown_carton\n"
    expect east_plan() == next_plan
  })
}

test "a carton can have an alarm of each kind, and each has to be cleared" with scenarios {
  with_carton_held(() => {
    expect send("r2", "reject a\n") == "ok\n"
    order("withdraw east a")
    expect send("r1", "placed a\n") == "ok\n"
    expect east_plan().starts_with("plan east paused\nalarm a bad r2\nalarm a stray r1\npallet ")
    expect send("ann", "clear east a bad\nclear east a bad\nresume east\n")
      == "ok\nerr no_alarm\nerr alarm\n"
  })
}

test "however a rejection races with the robot that takes that carton, it's never lost"
    with scenarios {
  with_server(() => {
    order("due east 600 800 200 a")
    order("open east 1200 800 400")
    requests = [("r1", "next\nplaced a\n"), ("r2", "reject a\n")]
    replies = simulate(only: [], () => tasks.map(requests, ((robot, text)) => send(robot, text)))
    alarm = if replies[0].starts_with("place a") { "alarm a bad r2" } else { "alarm a stray r1" }
    expect replies[0].ends_with("\nok\n") and replies[1] == "ok\n"
    expect east_plan().starts_with("plan east paused\n{alarm}\npallet ")
  })
}
