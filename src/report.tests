import ./classrooms { allocate }
import ./request { Policy, Request, School }
import ./samples { batch, gift, request_for, request_for_gifts, school }

test "a report has packing lists, the waiting list and what's left" {
  schools = [school("a", class_size: 12), school("b", 330), school("c", 0, 2)]
  inventory = [batch(10, "tower"), batch(7, "crt"), batch(1, "netbook", "northern")]
  expect render(allocate(request_for(schools, inventory))) == """
    SHIPMENTS
    #1 a: 6 seats and 1 spare, 1190 W
      7 x tower from open
        open-tower-1, open-tower-10, open-tower-2, open-tower-3, open-tower-4, open-tower-5
        open-tower-6
      7 x crt from open
        open-crt-1, open-crt-2, open-crt-3, open-crt-4, open-crt-5, open-crt-6
        open-crt-7

    WAITING
    #2 b: needs 2 seats and 1 spare, waiting credit 0
      lacks 3 monitors of up to 10 W, for a set of tower

    #3 c: needs 1 seat and 1 spare, waiting credit 0
      lacks 2 computers (donors' conditions rule out 1 in stock) and 30 W of power, for a set of netbook

    STILL IN STOCK
      1 x netbook from northern
      3 x tower from open

    """
}

test "an overdue school is marked, served or waiting" {
  figures = [
    ("Ash", 400, 0, 500, 2),
    ("Birch", 200, 10, 500, 3),
    ("Cedar", 100, 10, 500, 4),
    ("Dale", 300, 10, 500, 3),
    ("Elm", 100, 20, 100, 9),
  ]
  schools = figures.map(((name, pupils, working_computers, watts, waiting_credit)) => {
    School { ..school(name, watts), pupils, working_computers, waiting_credit }
  })

  request = Request { ..request_for_gifts(schools, [gift(6)]), policy: Policy { overdue_at: 3 } }
  expect render(allocate(request)) == """
    SHIPMENTS
    #2 Cedar (overdue): 2 seats and 1 spare, 135 W
      3 x T440 from Bank
        T1, T2, T3

    #3 Dale (overdue): 2 seats and 1 spare, 135 W
      3 x T440 from Bank
        T4, T5, T6

    WAITING
    #1 Elm (overdue): needs 2 seats and 1 spare, waiting credit 9
      lacks 3 computers and 35 W of power, for a set of T440

    #4 Birch (overdue): needs 2 seats and 1 spare, waiting credit 3
      lacks 3 computers, for a set of T440

    #5 Ash: needs 2 seats and 1 spare, waiting credit 2
      lacks 3 computers, for a set of T440

    STILL IN STOCK: none

    """
}

expect describe(Shortfall { model: "tower", computers: 1, monitors: 1, watts_per_monitor: 25 })
  == "1 computer and 1 monitor of up to 25 W, for a set of tower"

test "a second way to a classroom is shown as an alternative" {
  expect render(allocate(request_for([school("a", 100)], [batch(3, "laptop")])))
    .contains("for a set of netbook\n  or else 35 W of power, for a set of laptop\n")
}

test "with no models listed, a school lacks a whole set" {
  request = Request { ..request_for([school("a")], []), models: Map() }
  expect render(allocate(request)).contains("  lacks 3 computers of one model\n")
}

test "a name can't forge a line" {
  expect not render(allocate(request_for([school("a\n#2 b")], []))).contains("\n#2")
}
