// Announcing cartons, and building, rejecting from and ending a pallet.
import tasks
import server/scenarios
import ../main { east_plan, order, send, with_carton_held, with_server }

// ## Announcing

test "a carton is announced once, and a refused line adds none of its cartons" with scenarios {
  with_server(() => {
    expect send("ann", "due east 400 300 200 a b\r\n") == "ok\n"
    expect send("bob", "due east 400 300 200 c a\ndue east 400 300 200 c\n")
      == "err duplicate\nok\n"
    expect send("ann", "due north 400 300 200 d\n") == "err unknown_cell\n"
  })
}

test "a line that names a carton twice adds none of its cartons" with scenarios {
  with_server(() => {
    expect send("ann", "due east 600 800 200 a b a\n") == "err duplicate\n"
    expect east_plan() == "plan east running\ndone\n"
  })
}

test "a carton that has gone with its pallet can't be announced again" with scenarios {
  with_carton_held(() => {
    expect send("r1", "placed a\n") == "ok\n"
    order("end east")
    order("open east 1200 800 1500")
    plan = east_plan()
    expect send("bob", "due east 600 800 200 a\ndue east 600 800 200 e a\n")
      == "err duplicate\nerr duplicate\n"
    expect east_plan() == plan
    expect send("bob", "due west 600 800 200 a\n") == "ok\n"
  })
}

test "a carton that's rejected on the conveyor is remembered, but not one that's withdrawn there"
    with scenarios {
  with_carton_held(() => {
    expect send("r2", "reject c\n") == "ok\n"
    order("withdraw east d")
    expect send("r2", "placed d\nreject c\n") == "err not_yours\nerr unknown_carton\n"
    expect send("ann", "due east 600 800 200 c\ndue east 400 300 200 d\n") == "err duplicate\nok\n"
    expect east_plan().starts_with("plan east running\npallet ")
  })
}

// ## Placing

test "two robots build a pallet, layer by layer" with scenarios {
  with_server(() => {
    expect send("r1", "next\n") == "wait no_pallet\n"
    expect send("ann", "open east 1200 800 400\nopen east 1200 800 400\n") == "ok\nerr in_use\n"
    expect send("r1", "next\n") == "wait no_cartons\n"
    order("due east 600 800 200 a b c d")

    expect send("r1", "next\n") == "place a 0 0 0 0\n"
    expect send("r2", "next\nplaced z\nplaced b\nnext\n")
      == "place b 600 0 0 0\nerr not_yours\nok\nwait layer_busy\n"
    expect send("r3", "next\nplaced a\n") == "wait no_pallet\nerr not_yours\n"
    expect send("r1", "placed a\nnext\n") == "ok\nplace c 31 0 200 0\n"
    expect east_plan() == """
      plan east running
      pallet 1200 800 400 building
      layer 1
      placed a 600 800 200 0 0 0 0 r1
      placed b 600 800 200 600 0 0 0 r2
      layer 2
      held c 600 800 200 31 0 200 0 r1
      due d 600 800 200
      done

      """

    expect send("r1", "placed c\nnext\n") == "ok\nwait no_pallet\n"
    expect east_plan().contains("pallet 1200 800 400 full\n")
    expect send("ann", "due east 1 1 1 a\nopen east 600 800 400\n") == "err duplicate\nok\n"
    expect send("r2", "next\n") == "place d 0 0 0 0\n"
  })
}

test "of two robots that ask at once for the only carton, one gets it" with scenarios {
  with_server(() => {
    order("due east 400 300 200 a")
    order("open east 1200 800 400")
    replies = simulate(only: [], () => tasks.map(["r1", "r2"], robot => send(robot, "next\n")))
    expect replies.sorted() == ["place a 0 0 0 0\n", "wait layer_busy\n"]
  })
}

// ## Rejecting

test "a rejected carton's spot goes to another, and its barcode can't come back" with scenarios {
  with_server(() => {
    order("due east 600 800 200 a b c")
    order("open east 1200 800 400")
    expect send("r1", "next\nplaced a\nnext\n") == "place a 0 0 0 0\nok\nplace b 600 0 0 0\n"
    expect send("r2", "reject b\nreject z\n") == "ok\nerr unknown_carton\n"
    expect send("r1", "reject a\nreject b\nreject b\nplaced b\n") == "ok\nok\nok\nok\n"
    expect send("r2", "reject b\n") == "err not_yours\n"
    order("clear east b bad")
    order("clear east a bad")
    order("clear east b stray")
    order("resume east")
    expect send("ann", "due east 600 800 200 b\n") == "err duplicate\n"
    expect send("r2", "next\n") == "place c 600 0 0 0\n"
  })
}

test "a planned carton's spot goes to an alike one, and the oldest is still handed out first"
    with scenarios {
  with_server(() => {
    order("due east 600 800 200 a b c d")
    order("open east 1200 800 1500")
    expect send("r2", "reject a\n") == "ok\n"
    expect east_plan() == """
      plan east running
      pallet 1200 800 1500 building
      layer 1
      planned b 600 800 200 600 0 0 0
      planned c 600 800 200 0 0 0 0
      due d 600 800 200
      done

      """
    expect send("r1", "next\n") == "place b 600 0 0 0\n"
    expect send("r2", "next\n") == "place c 0 0 0 0\n"
  })
}

test "a carton that's rejected on the conveyor is replaced by smaller ones" with scenarios {
  with_server(() => {
    order("due east 600 800 200 a b")
    order("open east 1200 800 200")
    expect send("r1", "next\nplaced a\n") == "place a 0 0 0 0\nok\n"
    order("due east 600 400 200 c d")
    expect east_plan().contains("planned b")

    expect send("r2", "reject b\n") == "ok\n"
    expect east_plan() == """
      plan east running
      pallet 1200 800 200 building
      layer 1
      placed a 600 800 200 0 0 0 0 r1
      planned c 600 400 200 600 0 0 0
      planned d 600 400 200 600 400 0 0
      done

      """
  })
}

// ## Ending early

test "a pallet that's ended early waits for held cartons, and the rest go to the next"
    with scenarios {
  with_server(() => {
    expect send("ann", "end east\n") == "err no_pallet\n"
    order("due east 600 800 200 a b")
    order("open east 1200 800 400")
    expect send("r1", "next\n") == "place a 0 0 0 0\n"
    expect send("ann", "end east\nopen east 1200 800 400\nplan east\n") == """
      ok
      err in_use
      plan east running
      pallet 1200 800 400 ending
      layer 1
      held a 600 800 200 0 0 0 0 r1
      due b 600 800 200
      done

      """

    expect send("r2", "next\n") == "wait no_pallet\n"
    expect send("r1", "placed a\nnext\n") == "ok\nwait no_pallet\n"
    expect east_plan().contains("pallet 1200 800 400 ended\n")
    order("open east 1200 800 400")
    expect send("r2", "next\n") == "place b 0 0 0 0\n"
  })
}

test "a pallet that's ending has ended once its held carton is rejected, and isn't replanned"
    with scenarios {
  with_carton_held(() => {
    order("end east")
    expect east_plan().contains("\npallet 1200 800 1500 ending\n")
    expect send("r1", "reject a\n") == "ok\n"
    expect east_plan() == """
      plan east running
      pallet 1200 800 1500 ended
      due b 600 800 200
      due c 600 800 200
      due d 600 800 200
      done

      """
    order("open east 1200 800 1500")
    expect send("r1", "next\n") == "place b 0 0 0 0\n"
  })
}
