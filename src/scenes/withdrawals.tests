// Withdrawing a carton that a robot holds, or taking a placed one off the pallet.
import tasks
import server/scenarios
import ../main {
  east_plan, order, place_all, send, slab, stack_carton, with_carton_held, with_server,
}

// Starts with four cartons announced in the east cell, of which r1 has placed the first.
fn with_carton_placed(scenario: fn()) {
  with_carton_held(() => {
    expect send("r1", "placed a\n") == "ok\n"
    scenario()
  })
}

// ## Held cartons

test "a broken robot's carton can be withdrawn, but not while the cell runs" with scenarios {
  with_server(() => {
    order("due east 1200 800 200 a b c")
    order("open east 1200 800 400")
    expect send("r1", "next\n") == "place a 0 0 0 0\n"
    expect send("ann", "withdraw east a\nwithdraw east b\n") == "err held\nok\n"
    order("pause east")
    order("withdraw east a")
    order("resume east")
    expect send("r2", "next\nplaced c\n") == "place c 0 0 0 0\nok\n"
    expect send("r1", "placed a\nnext\n") == "ok\nwait paused\n"
    expect send("ann", "withdraw east c\nwithdraw east b\n") == "ok\nerr unknown_carton\n"
  })
}

// ## Placed cartons

test "a placed carton can be withdrawn once the cell is paused, and watchers see it go"
    with scenarios {
  with_carton_placed(() => {
    expect send("ann", "withdraw east a\n") == "err placed\n"
    order("pause east")
    expect send("bob", "watch east\n").contains("\nplaced a ")
    order("withdraw east a")
    expect send("bob", "") == east_plan()
    expect east_plan() == """
      plan east paused
      pallet 1200 800 1500 building
      layer 1
      planned b 600 800 200 0 0 0 0
      planned c 600 800 200 600 0 0 0
      due d 600 800 200
      done

      """
  })
}

test "withdrawing a placed carton doesn't clear its alarm" with scenarios {
  with_carton_placed(() => {
    expect send("r2", "reject a\n") == "ok\n"
    order("withdraw east a")
    expect east_plan().starts_with("plan east paused\nalarm a bad r2\npallet ")
    expect send("ann", "resume east\nclear east a bad\nresume east\n") == "err alarm\nok\nok\n"
    expect send("r1", "next\n") == "place b 0 0 0 0\n"
  })
}

test "a carton that was taken off is remembered as withdrawn" with scenarios {
  with_carton_placed(() => {
    order("pause east")
    order("withdraw east a")
    plan = east_plan()
    expect send("ann", "withdraw east a\ndue east 600 800 200 a\n") == "ok\nerr duplicate\n"
    expect east_plan() == plan
    expect send("r1", "placed a\n") == "ok\n"
    expect east_plan().starts_with("plan east paused\nalarm a stray r1\npallet ")
  })
}

test "a held carton stays where it is, and a planned one gets the freed spot" with scenarios {
  with_carton_placed(() => {
    expect send("r2", "next\n") == "place b 600 0 0 0\n"
    order("pause east")
    order("withdraw east a")
    expect east_plan()
      .contains("\nheld b 600 800 200 600 0 0 0 r2\nplanned c 600 800 200 0 0 0 0\n")
  })
}

test "a carton can be taken off a pallet that has ended, until the next is opened" with scenarios {
  with_carton_placed(() => {
    order("end east")
    order("withdraw east a")
    expect east_plan().starts_with("plan east running\npallet 1200 800 1500 ended\ndue b ")
    expect not east_plan().contains(" a ")
    order("open east 1200 800 1500")
    expect send("ann", "withdraw east a\n") == "err unknown_carton\n"
    expect send("r2", "placed a\n") == "ok\n"
    expect east_plan().starts_with("plan east paused\nalarm a stray r2\npallet ")
  })
}

test "a full pallet stays full when a carton is taken off, and weighs less" with scenarios {
  with_server(() => {
    order("due east 600 800 200 weight=10000 bears=90000 a b c")
    order("open east 1200 800 1600 limit=20000")
    expect place_all() == 2 and east_plan().contains(" full weight=20000 ")
    order("withdraw east b")
    expect east_plan() == """
      plan east running
      pallet 1200 800 1600 full weight=10000 limit=20000
      layer 1
      placed a 600 800 200 0 0 0 0 r1 weight=10000 bears=90000 load=0
      due c 600 800 200 weight=10000 bears=90000
      done

      """
    expect send("r1", "next\n") == "wait no_pallet\n"
  })
}

test "a carton that's taken off stops loading the one below, and its empty layer goes"
    with scenarios {
  with_server(() => {
    order("open east 1200 800 1600")
    stack_carton("{slab} weight=1000 bears=5000", "x")
    stack_carton("{slab} weight=3000 bears=0", "y")
    order("pause east")
    expect send("ann", "withdraw east x\n") == "err placed\n"
    order("withdraw east y")
    expect east_plan()
      .ends_with("\nlayer 1\nplaced x {slab} 0 0 0 0 r1 weight=1000 bears=5000 load=0\ndone\n")
  })
}

// With these cartons, a second replan would choose another layout.
test "a repeated withdrawal doesn't move the planned cartons" with scenarios {
  with_server(() => {
    order("due east 600 400 200 a0 a1 a2 a3 a4 a5")
    order("due east 300 200 200 b0 b1 b2 b3 b4 b5")
    order("open east 1200 800 1600")
    for _ in 0..2 {
      ["place", id, ..] = send("r1", "next\n").words().list() else panic("there's a plan")
      expect send("r1", "placed {id}\n") == "ok\n"
    }

    order("pause east")
    order("withdraw east a0")
    plan = east_plan()
    order("withdraw east a0")
    expect east_plan() == plan
  })
}

// ## Cartons that are under others

test "a carton can't be withdrawn from under one that's held or placed, but planned ones make way"
    with scenarios {
  (requests, answer) =
    each(("", "ok\n"), ("next\n", "err placed\n"), ("next\nplaced c\n", "err placed\n"))
  with_carton_placed(() => {
    expect send("r1", "next\nplaced b\n") == "place b 600 0 0 0\nok\n"
    expect east_plan().contains("\nplanned c 600 800 200 31 0 200 0\n")
    _ = send("r1", requests)
    order("pause east")
    plan = east_plan()

    // Only 31 mm of c is over b, so it would still have its share of support.
    expect send("ann", "withdraw east b\n") == answer
    if answer == "ok\n" {
      expect east_plan().contains("\nplanned c 600 800 200 600 0 0 0\n")
    } else {
      expect east_plan() == plan
    }
  })
}

test "a carton in a lower layer can be withdrawn, and its spot waits for the layer above to go"
    with scenarios {
  with_server(() => {
    order("open east 1200 800 1600")
    for id in ["a", "b"] { stack_carton("600 800 200", id) }
    stack_carton("500 800 200", "c")
    order("pause east")
    order("withdraw east b")
    order("due east 600 800 200 d")
    expect east_plan() == """
      plan east paused
      pallet 1200 800 1600 building
      layer 1
      placed a 600 800 200 0 0 0 0 r1
      layer 2
      placed c 500 800 200 0 0 200 0 r1
      layer 3
      planned d 600 800 200 0 0 400 0
      done

      """

    order("withdraw east c")
    expect east_plan().ends_with(" r1\nplanned d 600 800 200 600 0 0 0\ndone\n")
  })
}

test "a short carton can't be lifted out from under one that doesn't touch it" with scenarios {
  with_server(() => {
    order("open east 1200 800 1600")
    stack_carton("1000 800 200", "tall")
    stack_carton("200 800 100", "short")
    stack_carton(slab, "lid")
    order("end east")
    expect east_plan().contains("\nplaced short 200 800 100 1000 0 0 0 r1\nlayer 2\n")
    expect send("ann", "withdraw east short\nwithdraw east lid\nwithdraw east short\n")
      == "err placed\nok\nok\n"
  })
}

test "however a withdrawal races with a robot that would build on that carton, only one wins"
    with scenarios {
  with_server(() => {
    order("open east 1200 800 1600")
    stack_carton(slab, "a")
    order("due east {slab} b")
    requests = [("r1", "next\n"), ("ann", "pause east\nwithdraw east a\nresume east\n")]
    replies = simulate(only: [], () => tasks.map(requests, ((name, text)) => send(name, text)))
    is_built_on = replies[0] == "place b 0 0 200 0\n"
    expect replies[1] == if is_built_on { "ok\nerr placed\nok\n" } else { "ok\nok\nok\n" }
    expect send("r1", "next\n") == "place b 0 0 {if is_built_on { 200 } else { 0 }} 0\n"
  })
}
