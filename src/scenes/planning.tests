// How full a pallet gets, and with which cartons.
import server/scenarios
import ../geometry { Coordinate, Turn }
import ../main { east_plan, numbered, order, place_all, send, slab, with_server }
import ../plan_text { entries_of }

fn volume_placed() -> Int {
  entries_of(east_plan())
    .filter(entry => entry.state is :placed)
    .map(entry => entry.placement.carton.size)
    .sum(size => size.length * size.width * size.height)
}

// The position and turn of each carton in the plan.
fn spots_in_plan() -> Set<(Coordinate, Coordinate, Coordinate, Turn)> {
  placements = entries_of(east_plan()).map(entry => entry.placement)
  Set.of(placements.map(it => (it.x, it.y, it.z, it.turn)))
}

// ## Strong and weak cartons

test "a strong carton goes under a weak one that was announced before it" with scenarios {
  with_server(() => {
    order("due east {slab} weight=2000 bears=0 eggs")
    order("due east {slab} weight=20000 bears=50000 cans")
    order("open east 1200 800 1600")
    expect send("r1", "next\nplaced cans\nnext\n")
      == "place cans 0 0 0 0\nok\nplace eggs 0 0 200 0\n"
  })
}

test "crisps that were announced before the cans go on top, and the pallet still fills"
    with scenarios {
  with_server(() => {
    order("due east 400 300 200 weight=2000 bears=10000 {numbered("crisps", 30)}")
    order("due east 400 300 200 weight=12000 bears=100000 {numbered("cans", 30)}")
    order("open east 1200 800 1600")
    count = place_all()

    placed = entries_of(east_plan()).filter(entry => entry.state is :placed)
    expect count >= 50 and placed.size == count
    for entry in placed {
      bears = if entry.placement.carton.id.starts_with("crisps") { 10_000 } else { 100_000 }
      expect entry.load is some(load) and load <= bears
    }
  })
}

test "ten weak cartons don't keep strong ones from filling two-thirds of a pallet" with scenarios {
  weak = each("400 400 250", "400 300 300", "600 400 300", "300 300 150", "250 200 200")
  with_server(() => {
    order("due east {weak} weight=2000 bears=0 {numbered("weak", 10)}")
    order("due east 600 400 200 weight=5000 bears=300000 {numbered("strong", 60)}")
    order("open east 1200 800 1600")
    _ = place_all()
    expect 3 * volume_placed() >= 2 * (1200 * 800 * 1600)
  })
}

// ## Alike cartons

test "cartons that each have their own weight fill a pallet as well as any" with scenarios {
  with_server(() => {
    lines =
      List.filled_by(300, at => "due east 400 300 200 weight={5001 + at} bears=100000 c{at}\n")
    expect send("ann", lines.join("")) == "ok\n".repeat(300)
    order("open east 1200 800 1600")
    expect place_all() >= 53
  })
}

test "a rejection keeps the layer's spots, even if it's repeated, and the pallet still fills"
    with scenarios {
  is_weighed = each(false, true)
  with_server(() => {
    for index in 0..60 {
      weights = if is_weighed { " weight={5000 + index} bears=300000" } else { "" }
      order("due east 600 400 200{weights} c{index}")
    }

    order("open east 1200 800 1600")
    for index in 0..6 {
      expect send("r1", "next\nplaced c{index}\n").ends_with("\nok\n")
    }

    expect send("r1", "next\n") == "place c6 400 200 200 90\n"
    spots = spots_in_plan()
    for _ in 0..2 {
      expect send("r1", "reject c6\n") == "ok\n"
      expect spots_in_plan() == spots
    }

    expect 6 + place_all() >= 25
  })
}

test "a gram's difference doesn't put newer cartons before older ones" with scenarios {
  (weight, count) = each((5001, 9), (4999, 7))
  with_server(() => {
    order("due east 600 400 200 weight=5000 bears=10000 {numbered("a", 9)}")
    order("due east 600 400 200 weight={weight} bears=10000 {numbered("b", 4)}")
    order("open east 1200 800 1600")
    for number in 1..=count {
      expect send("r1", "next\n").starts_with("place a{number} ")
      expect send("r1", "placed a{number}\n") == "ok\n"
    }
  })
}
