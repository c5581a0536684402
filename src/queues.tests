test "a queue has a standard paper, or one whose size is given" {
  expect Queue.read("lp=a4")?.paper == Paper { name: "a4", columns: 78, lines: 64 }
  expect Queue.read("lp=a4:96x70")?.paper == Paper { name: "a4", columns: 96, lines: 70 }
  expect Queue.read("tags=labels:20x10")?.paper == Paper { name: "labels", columns: 20, lines: 10 }
}

test "a queue that's malformed is refused" {
  text = each("lp", "=a4", "l p=a4", "lp=labels", "lp=a4:80", "lp=a4:19x10", "lp=a4:80x256")
  expect Queue.read(text) is none
}
