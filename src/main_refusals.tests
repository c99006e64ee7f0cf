// Plans that the command refuses, with the message and the exit code.
import server/scenarios
import ./main { expect_refusal, four_sections, plan_on }

test "a plan that's missing or wrong exits with 2, and says why" with scenarios {
  expect_refusal("", "\"x\": no such file or folder", args: "x")
  expect_refusal("", "the plan has no possession line")

  plan = four_sections("train Up route=1,4 speed=6")
  expect_refusal(plan, "line 6: speed=6: expected a speed such as 15km/h or 10mph")
}

test "a crew after a comment that ends in a lone CR isn't left out of the night" with scenarios {
  plan = four_sections("") + "# Crews\rcrew A site=1 setup=1h work=3h clear=1h\r"
  expect_refusal(plan, "line 7: a line has to end with LF or CR LF")
}

test "a # inside a word is refused, and doesn't throw away the rest of its line" with scenarios {
  mistyped = four_sections("""
    train Ballast route=1,4 speed=30km/h
    train Ballast2 route=1,3(30min),1 speed=30km/h start=00:10
    crew Weld site=4 setup=5min work=20min clear=5min after=Ballast#2 start=01:55
    """)
  unspaced = four_sections("crew Weld site=4 setup=5min work=20min clear=5min# start=01:55")
  message = "a # needs a space before it to start a comment"
  expect_refusal(mistyped, "line 8: {message}")
  expect_refusal(unspaced, "line 6: {message}")
}

test "a site on a section that's listed, but is outside the limits, is refused" with scenarios {
  plan = plan_on(
    2,
    "from=00:00 due=02:00",
    """
      section 3 length=500m
      crew Weld site=2-3 setup=5min work=10min clear=5min
      """,
  )
  expect_refusal(plan, "line 5: the limits are sections 1-2, which don't cover sections 2-3")
}

test "a wrong plan is refused with --regulate too" with scenarios {
  plan = plan_on(3, "from=00:00 due=01:00", "train Ballast route=1,2 speed=30km/h")
  message = "line 5: a route has to begin and end at a limit, and section 2 isn't one"
  expect_refusal(plan, message, args: "--regulate")
}

test "a name to follow that isn't in the plan is refused, with its line" with scenarios {
  plan = plan_on(
    2,
    "from=00:00 due=02:00",
    """
      train Ballast route=1,2 speed=30km/h
      train Tamper route=1,2 speed=30km/h after=Balast
      """,
  )
  expect_refusal(plan, "line 5: after=Balast: expected the name of a crew or a train in the plan")
}

test "a crew and a train that follow each other are refused" with scenarios {
  plan = plan_on(
    2,
    "from=00:00 due=02:00",
    """
      train Ballast route=1,2 speed=30km/h after=Weld
      crew Weld site=2 setup=5min work=10min clear=5min after=Ballast
      """,
  )
  expect_refusal(plan, "line 4: after=Weld: Ballast would have to wait for itself")
}
