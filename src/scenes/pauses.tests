// Pausing a cell, and judging at `resume` whether its pallet is full.
import server/scenarios
import ../main { east_plan, order, place_all, send, slab, with_server }

// Starts in a pause, once one of the two cartons that a slab was planned on has been taken off.
fn with_support_withdrawn(scenario: fn()) {
  with_server(() => {
    order("due east 600 800 200 a b")
    order("open east 1200 800 1500")
    expect place_all() == 2
    for request in ["due east {slab} c", "pause east", "withdraw east a"] { order(request) }
    expect east_plan().contains("\npallet 1200 800 1500 building\n")
    expect east_plan().ends_with("\ndue c {slab}\ndone\n")
    scenario()
  })
}

// Starts once the pallet's only carton has been placed during an alarm, which is now cleared.
fn with_last_carton_placed_in_alarm(scenario: fn()) {
  with_server(() => {
    order("due east {slab} a b")
    order("open east {slab}")
    expect send("r1", "next\n") == "place a 0 0 0 0\n"
    expect send("r2", "placed b\n") == "ok\n" and send("r1", "placed a\n") == "ok\n"
    expect send("ann", "resume east\n") == "err alarm\n"
    order("clear east b stray")
    expect east_plan().contains("\npallet {slab} building\n")
    scenario()
  })
}

test "a paused cell sends no robot anywhere, but still takes reports" with scenarios {
  with_server(() => {
    for cell in ["east", "west"] {
      order("due {cell} 600 800 200 a b")
      order("open {cell} 1200 800 400")
    }

    expect send("r1", "next\n") == "place a 0 0 0 0\n"
    expect send("ann", "pause east\nplan east\n").starts_with("ok\nplan east paused\n")
    expect send("r1", "next\nplaced a\nnext\n") == "wait paused\nok\nwait paused\n"
    expect send("r3", "next\n") == "place a 0 0 0 0\n"
    expect send("bob", "resume east\n") == "ok\n"
    expect send("r1", "next\n") == "place b 600 0 0 0\n"
  })
}

test "a carton that's taken off can be replaced later in the same pause" with scenarios {
  with_support_withdrawn(() => {
    order("due east 600 800 200 d")
    order("resume east")
    expect send("r1", "next\nplaced d\nnext\n") == "place d 0 0 0 0\nok\nplace c 0 0 200 0\n"
  })
}

test "a pallet whose missing carton isn't replaced is full on resuming, and watchers see that"
    with scenarios {
  with_support_withdrawn(() => {
    expect send("bob", "watch east\n").contains(" building\n")
    order("resume east")
    expect send("bob", "").starts_with("plan east running\npallet 1200 800 1500 full\n")
    expect send("r1", "next\n") == "wait no_pallet\n"
  })
}

test "a pallet whose last carton is placed in a pause is full on resuming, and stays so"
    with scenarios {
  with_server(() => {
    order("due east {slab} a b")
    order("open east {slab}")
    expect send("r1", "next\n") == "place a 0 0 0 0\n"
    order("pause east")
    expect send("r1", "placed a\n") == "ok\n"
    expect east_plan().contains("\npallet {slab} building\n")
    expect send("ann", "open east {slab}\n") == "err in_use\n"

    for request in ["resume east", "pause east"] {
      order(request)
      expect east_plan().contains("\npallet {slab} full\n")
    }
  })
}

test "only a resume that's accepted makes a pallet full, and ending it leaves it so"
    with scenarios {
  with_last_carton_placed_in_alarm(() => {
    for request in ["resume east", "end east"] {
      order(request)
      expect east_plan().contains("\npallet {slab} full\n")
    }
  })
}

test "a pallet that's ended in a pause doesn't become full on resuming" with scenarios {
  with_last_carton_placed_in_alarm(() => {
    for request in ["end east", "resume east"] {
      order(request)
      expect east_plan().contains("\npallet {slab} ended\n")
    }
  })
}
