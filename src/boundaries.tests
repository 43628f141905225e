test "a faster job that completes just where another stopped doesn't confirm a boundary" {
  first = Timeline { sent: 40, returned: 41, stopped: 100 }
  second = Timeline { sent: 70, returned: 71, stopped: 100 }
  expect is_confirmed(first, Trial { outcome: :counted(:within_stage), timeline: second })

  completed = Timeline { ..second, completed: 100 }
  expect not is_confirmed(first, Trial { outcome: :counted(:at_end), timeline: completed })
}
