// Plans that are refused. plan.tests has the wording of every other mistake.
import server/scenarios
import ./tool { expect_refusal }

test "a plan is refused in the same way with --largest-first" with scenarios {
  plan = """
    array 10
    writer a start 0 spacing 1 block 4 count 1
    writer b start 3 spacing 1 block 8 count 1
    """

  expect_refusal(plan, "line 3: the selection reaches position 10 on axis 0, whose length is 10")
}

test "the first member that reaches outside the array is named" with scenarios {
  plan = """
    array 10
    writer w grid 5 step 3 start 0 spacing 1 block 3 count 1
    """

  expect_refusal(
    plan,
    "line 2: the selection of w[3] reaches position 11 on axis 0, whose length is 10",
  )
}

test "a member can't take another writer's name" with scenarios {
  plan = """
    array 4 4
    writer w[1,0] start 0 0 spacing 1 1 block 1 1 count 1 1
    writer w grid 2 2 step 2 2 start 0 0 spacing 1 1 block 2 2 count 1 1
    """

  expect_refusal(plan, `line 3: there's already a writer named "w[1,0]"`)
}

test "a grid of 2^64 members is refused" with scenarios {
  plan = """
    array 4 4
    reader r grid 4294967296 4294967296 step 0 0 start 0 0 spacing 1 1 block 1 1 count 1 1
    """

  expect_refusal(plan, "line 2: a plan's grids may have at most 1,000,000 members in all")
}

test "a comment can't hide a writer behind a carriage return" with scenarios {
  plan = """
    array 10
    writer a start 0 spacing 1 block 10 count 1
    # the last\rwriter b start 0 spacing 1 block 1 count 1
    """

  expect_refusal(plan, "line 3: the comment goes on after a carriage return")
}

test "a lone worker's name is checked before its fields" with scenarios {
  plan = """
    array 10
    writer a start 0 spacing 1 block 1 count 1
    writer a start 0 stride 2
    """

  expect_refusal(plan, `line 3: there's already a writer named "a"`)
}

test "a member's name is checked before its selection" with scenarios {
  plan = """
    array 10
    writer w[1] start 0 spacing 1 block 1 count 1
    writer w grid 2 step 50 start 1 spacing 1 block 1 count 1
    """

  expect_refusal(plan, `line 3: there's already a writer named "w[1]"`)
}

test "a grid's fields are checked before its members' names" with scenarios {
  taken = """
    array 10
    writer w start 0 spacing 1 block 1 count 1
    writer w[0] start 1 spacing 1 block 1 count 1
    """

  expect_refusal("{taken}\nwriter w grid 2 step 1 start 0", "line 4: spacing is missing")

  // Without the word "grid", the line is a lone worker's, even if it has a step.
  expect_refusal("{taken}\nwriter w step 1 start 0", `line 4: there's already a writer named "w"`)
}
