// Weighed cartons, the loads on them, and pallets that have a limit.
import tasks
import server/scenarios
import ../main { east_plan, order, send, slab, stack_carton, with_server }

// Starts with a and b side by side on the deck, and then announces a slab.
fn with_slab_over_two(b_bears: Int, scenario: fn()) {
  with_server(() => {
    order("open east 1200 800 1600")
    stack_carton("800 800 200 weight=5000 bears=6667", "a")
    stack_carton("400 800 200 weight=3000 bears={b_bears}", "b")
    order("due east {slab} weight=10000 bears=0 c")
    scenario()
  })
}

// ## The words for weights

test "any other use of the words for weights is a bad request, and changes nothing" with scenarios {
  with_server(() => {
    bad_lines = [
      "due east 600 400 200 weight=0 bears=5 a",
      "due east 600 400 200 weight=5 a",
      "due east 600 400 200 bears=5 weight=5 a",
      "due east 600 400 200 weight=5 bears=5",
      "due east 600 400 200 weight=1000001 bears=5 a",
      "due east 600 400 200 weight=5 bears=10000001 a",
      "due east 600 400 200 weight=5 bears=-1 a",
      "due east 600 400 200 weight=+5 bears=5 a",
      "due east 600 400 200 weight=5 bears= a",
      "due east 600 400 200 weight=99999999999999999999 bears=5 a",
      "due east 600 400 200 bears=5 a",
      "due east 600 400 200 a weight=5 bears=5",
      "due east 600 400 200 weight=5 bears=5 a weight=6 bears=6 b",
      "due east 600 400 200 limit=5 a",
      "open east 1200 800 1600 weight=5",
      "open east 1200 800 1600 limit=0",
      "open east 1200 800 1600 limit=10000001",
      "open east 1200 800 1600 limit=",
      "open east 1200 800 1600 5",
      "open east 1200 800 1600 limit=5 limit=5",
      "open east limit=5 1200 800 1600",
    ]
    for index, line in bad_lines {
      expect send("console-{index}", "login token-of-operator\n{line}\n") == "ok\nerr bad_request\n"
    }

    expect east_plan() == "plan east running\ndone\n"
  })
}

test "a carton that's due is listed with its weights, and a barcode may be any word"
    with scenarios {
  with_server(() => {
    order("due east 600 400 200 weight=1 bears=0 a b")
    order("due east 600 400 200 weight=1000000 bears=10000000 c")
    order("due east 600 400 200 weight bears")
    expect east_plan() == """
      plan east running
      due a 600 400 200 weight=1 bears=0
      due b 600 400 200 weight=1 bears=0
      due c 600 400 200 weight=1000000 bears=10000000
      due weight 600 400 200
      due bears 600 400 200
      done

      """
  })
}

// ## Loads

test "a weight is shared by area of contact, and each share is rounded up" with scenarios {
  with_slab_over_two(3334, () => {
    expect east_plan() == """
      plan east running
      pallet 1200 800 1600 building
      layer 1
      placed a 800 800 200 0 0 0 0 r1 weight=5000 bears=6667 load=6667
      placed b 400 800 200 800 0 0 0 r1 weight=3000 bears=3334 load=3334
      layer 2
      planned c 1200 800 200 0 0 200 0 weight=10000 bears=0 load=0
      done

      """
  })
}

test "a carton with a bad alarm still counts, until it's withdrawn" with scenarios {
  with_slab_over_two(3334, () => {
    expect send("r1", "next\n") == "place c 0 0 200 0\n" and send("r2", "reject c\n") == "ok\n"
    expect east_plan().contains("\nheld c {slab} 0 0 200 0 r1 weight=10000 bears=0 load=0\n")
    expect east_plan().contains(" bears=6667 load=6667\n")
    order("end east")
    order("withdraw east c")
    expect east_plan().contains(" bears=6667 load=0\n")
  })
}

test "a gram too much leaves a carton due, and the pallet full" with scenarios {
  with_slab_over_two(3333, () => {
    expect east_plan().contains("\npallet 1200 800 1600 full\n")
    expect east_plan().ends_with(" load=0\ndue c {slab} weight=10000 bears=0\ndone\n")
  })
}

test "weight reaches all the way down, and a rejection frees what it took" with scenarios {
  with_server(() => {
    order("open east 1200 800 1600")
    stack_carton("{slab} weight=1000 bears=5000", "a")
    stack_carton("{slab} weight=3000 bears=9000", "b")
    order("due east 600 800 200 weight=2000 bears=500 c d")
    loads = [" bears=5000 load=5000\n", " bears=9000 load=2000\n"]
    expect send("r1", "next\n").starts_with("place c ")
    expect send("r2", "next\n") == "wait layer_busy\n"
    expect loads.all(load => east_plan().contains(load))

    expect send("r1", "reject c\n") == "ok\n"
    expect send("r2", "next\n").starts_with("place d ") and send("r2", "placed d\n") == "ok\n"
    expect loads.all(load => east_plan().contains(load))
    expect east_plan().contains("\npallet 1200 800 1600 building\n")
    order("due east 600 800 200 weight=1 bears=0 e")
    expect east_plan().contains("\npallet 1200 800 1600 full\n")
  })
}

test "a weighed carton may rest on an unweighed one, but not the other way round" with scenarios {
  with_server(() => {
    order("open east 1200 800 1600")
    stack_carton(slab, "u")
    stack_carton("{slab} weight=9000 bears=10000000", "w")
    order("due east {slab} v")
    expect east_plan() == """
      plan east running
      pallet 1200 800 1600 full
      layer 1
      placed u 1200 800 200 0 0 0 0 r1
      layer 2
      placed w 1200 800 200 0 0 200 0 r1 weight=9000 bears=10000000 load=0
      due v 1200 800 200
      done

      """
  })
}

// ## Limits

test "a pallet is full at its limit, but not for cartons that it could never take" with scenarios {
  like_a = "600 400 200 weight=10000 bears=90000"
  with_server(() => {
    order("open east 1200 800 1600 limit=20000")
    stack_carton(like_a, "a")
    order("due east 600 400 200 weight=20001 bears=90000 h")
    order("due east 600 400 200 u")
    expect send("r1", "next\n") == "wait no_cartons\n"
    expect east_plan().contains("\npallet 1200 800 1600 building weight=10000 limit=20000\n")

    order("due east {like_a} b c")
    expect east_plan().contains("\npallet 1200 800 1600 building weight=20000 limit=20000\n")
    expect send("r1", "next\n").starts_with("place b ") and send("r1", "placed b\n") == "ok\n"
    expect east_plan().contains("\npallet 1200 800 1600 full weight=20000 limit=20000\n")
    order("open east 1200 800 1600")
    expect east_plan().contains("\npallet 1200 800 1600 building\n")
  })
}

test "two robots that ask at once can't take a pallet over its limit" with scenarios {
  with_server(() => {
    order("due east 400 300 200 weight=600 bears=0 a b")
    order("open east 1200 800 400 limit=1000")
    replies = simulate(only: [], () => tasks.map(["r1", "r2"], robot => send(robot, "next\n")))
    expect replies.sorted() == ["place a 0 0 0 0\n", "wait layer_busy\n"]

    order("pause east")
    order("withdraw east a")
    expect east_plan().contains(" building weight=600 limit=1000\nlayer 1\nplanned b ")
  })
}
