const speed = Setting { name: "speed", values: [20, 30, 40, 50], level: 1 }
const noise = Setting { name: "noise", values: [0, 1, 2], is_locked: true }
const timer = Setting { name: "timer", values: [60, 45, 30], level: 1, is_locked: true }

test "revised settings are matched by name, and take the new order" {
  expect revised([speed, noise], [timer, noise, speed]) == [timer, noise, speed]
  expect revised([speed, noise], [noise]) == [noise]
  expect revised([speed, noise], []).is_empty()
}

test "a kept setting has its present value and its lock, whatever is declared" {
  faster = Setting { name: "speed", values: [10, 15, 30, 35, 50, 60], is_locked: true }
  louder = Setting { name: "noise", values: [0, 2, 3], level: 2 }
  expect revised([speed, noise], [faster, louder]) == [
    Setting { ..faster, level: 2, is_locked: false },
    Setting { ..louder, level: 0, is_locked: true },
  ]
}

test "a revision must list the present value" {
  declared = Setting { name: "speed", values: [20, 40, 50] }
  expect revised([speed], [declared]) fails :present_value_dropped("speed", 30)
}

test "kept values stay in their order, whatever is listed between them" {
  values: List<Int> = each([20, 30, 50, 40], [30, 25, 20], [50, 60, 30], [50, 40, 30, 20])
  expect revised([speed], [Setting { name: "speed", values }]) fails :values_reordered("speed")
}

test "a revision is checked as a first declaration is" {
  expect revised([speed], [speed, speed]) fails :repeated_name("speed")
  expect revised([speed], [Setting { ..speed, values: [30, 30] }]) fails :repeated_value("speed")
  expect revised([speed], [Setting { ..speed, level: 4 }]) fails :level_out_of_range("speed")
}
