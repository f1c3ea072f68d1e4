// Pushing plans to the consoles that watch a cell, and clients that fall behind in their reading.
import net
import streams
import server/scenarios { wait, write_bytes }
import ../main { east_plan, order, send, with_server }

// Makes a plan of some 40 KB, so that a few fill the buffers on the way to a console.
fn announce_a_long_plan() {
  for line in 0..10 {
    ids = List.filled_by(50, index => "{line}-{index}".pad_start(64, '0'))
    order("due east 1 1 1 {ids.join(" ")}")
  }
}

// Returns a console that watches the east cell, and has so many plans to read that no more fit.
fn watcher_that_is_behind() -> net.Conn {
  announce_a_long_plan()
  watcher = net.connect("127.0.0.1", 8090)
  watcher.add("login token-of-operator\nwatch east\n")
  for _ in 0..5 {
    order("pause east")
    order("resume east")
  }

  watcher
}

// ## Watching

test "a watcher gets the plan at once, and again whenever its cell changes" with scenarios {
  with_server(() => {
    expect send("bob", "watch north\nwatch east\n")
      == "err unknown_cell\nok\nplan east running\ndone\n"
    expect send("ann", "pause west\nresume east\nend east\n") == "ok\nok\nerr no_pallet\n"
    expect send("r1", "next\n") == "wait no_pallet\n"
    expect send("bob", "") == ""

    order("due east 600 800 200 a")
    expect send("bob", "") == "plan east running\ndue a 600 800 200\ndone\n"
    order("open east 1200 800 400")
    expect send("bob", "").contains("planned a 600 800 200 0 0 0 0\n")
    expect send("r1", "next\n") == "place a 0 0 0 0\n"
    expect send("bob", "") == east_plan()
  })
}

test "a console that watches two cells, one of them twice, gets one plan for each change"
    with scenarios {
  with_server(() => {
    for cell in ["east", "west", "east"] {
      expect send("bob", "watch {cell}\n") == "ok\nplan {cell} running\ndone\n"
    }

    for cell in ["east", "west"] { order("pause {cell}") }
    expect send("bob", "") == "plan east paused\ndone\nplan west paused\ndone\n"
  })
}

// ## Falling behind

test "a watcher that stops reading holds nobody up, and skips to the latest plan" with scenarios {
  with_server(() => {
    announce_a_long_plan()
    expect send("bob", "watch east\n").count("done\n") == 1
    for _ in 0..15 {
      order("pause east")
      order("resume east")
    }

    order("due east 1 1 1 last")

    backlog = send("bob", "")
    expect backlog.count("plan east") == backlog.count("done\n") and backlog.count("done\n") < 10
    expect backlog.ends_with(east_plan())
  })
}

test "a watcher that has fallen behind can still pause its cell" with scenarios {
  with_server(() => {
    watcher = watcher_that_is_behind()
    order("open east 1 1 1")
    watcher.add("pause east\n")
    wait(1s)
    expect send("r1", "next\n") == "wait paused\n"
  })
}

// The server has no north cell.
type Site = east | west | north

test "however far behind a watcher is, its orders act at once, and are answered in turn" (
  orders: [(Site, Bool); 6],
) with scenarios {
  with_server(() => {
    watcher = watcher_that_is_behind()
    var expected: List<Text> = ["ok", "ok"]
    for (site, is_pause) in orders {
      watcher.add("{if is_pause { "pause" } else { "resume" }} {site.name}\n")
      expected.push(if site is :north { "err unknown_cell" } else { "ok" })
      wait(10ms)
      if site is not :north {
        robot = if site is :east { "r1" } else { "r3" }
        expect (send(robot, "next\n") == "wait paused\n") == is_pause
      }
    }

    order("due east 1 1 1 last")
    var lines = streams.LineReader.new(4096), replies = List<Text>()
    while watcher.next_line(edit lines) and lines.line() != "due last 1 1 1" {
      line = lines.line().utf8_lossy()
      if line == "ok" or line.starts_with("err ") { replies.push(line) }
    }

    expect replies == expected
  })
}

test "a client that leaves its replies unread has to wait, and then gets them all" with scenarios {
  with_server(() => {
    announce_a_long_plan()
    plan = east_plan()
    console = net.connect("127.0.0.1", 8090)
    console.add("login token-of-operator\n{"plan east\n".repeat(10)}pause east\n")
    wait(1s)
    expect send("r1", "next\n") == "wait no_pallet\n"

    expected = "ok\n{plan.repeat(10)}ok\n"
    var received = List<u8>()
    while received.size < expected.size and console.next() is some(bytes) { received.extend(bytes) }
    expect received == expected.bytes
    expect send("r1", "next\n") == "wait paused\n"
  })
}

test "a client that reads nothing for a minute is disconnected" with scenarios {
  (silence, is_dropped) = each((50s, false), (70s, true))
  with_server(() => {
    announce_a_long_plan()
    expect send("bob", "watch east\n").count("done\n") == 1
    for _ in 0..3 {
      order("pause east")
      order("resume east")
    }

    wait(silence)
    expect write_bytes("bob", "", 1s).is_closed() == is_dropped
  })
}
