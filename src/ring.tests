test "the straw stays for 15 seconds, and then comes in by 5 mm a tick until nothing is left" {
  (time, radius) =
    each((0s, 2275), (15s, 2275), (15.02s, 2270), (20s, 1025), (24.08s, 5), (24.1s, 0), (1h, 0))
  ring = Ring { age: time.ms() / 20 }
  expect ring.radius() == radius and ring.is_closing() == (time > 15s)
}

test "the smallest ring holds a man who's on its straw, and no ring at all holds nobody" {
  smallest = Ring { age: 1204 }
  way = each(-1, 1)
  expect smallest.holds(5 * way) and not smallest.holds(6 * way)
  expect not smallest.advanced().holds(0)
}
