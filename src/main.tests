// These tests run the real main on a simulated machine.
import server/scenarios { becomes_true, run_command, start_command }

fn with_tool(scene: fn()) { scenarios.run(main, autostart: false, scene) }

test "it answers each line as it's typed" with scenarios {
  with_tool(() => {
    process = start_command("--seed 1")
    expect becomes_true(1s, () => process.stdout().contains("Week 1 of March, year 1: 32 weeks"))
    process.type_text("next 2\n")
    expect becomes_true(1s, () => process.stdout().contains("Week 3 of March, year 1: 30 weeks"))
    process.type_text("quit\n")
    expect process.wait_for_exit(1s) == 0
  })
}

test "a long wait stops for the big rains, the year's end and the end of the term" with scenarios {
  with_tool(() => {
    said = [1, 2, 3, 5].map(
      waits => run_command("--seed 1 --years 2", input: "next 99\n".repeat(waits)).stdout
    )
    expect said[0].contains("THE BIG RAINS") and not said[0].contains("The year is over")
    expect said[1].contains("The year is over") and not said[1].contains("year 2")
    expect said[2].contains("have moved away") and said[2].contains("Week 1 of March, year 2")
    expect said[3].contains("Your term is over") and not said[3].contains("year 3")
  })
}

test "a seed below 0 or a term of no years is refused" with scenarios {
  with_tool(() => {
    expect run_command("--seed -1").exit_code == 2
    no_years = run_command("--years 0")
    expect no_years.exit_code == 2 and no_years.stdout == "" and no_years.stderr.contains("--years")
  })
}

test "a reader that goes away ends the game with 141" with scenarios {
  with_tool(() => {
    process = start_command("")
    process.close_output()
    expect process.wait_for_exit(1m) == 141
  })
}

test "the seed that's shown for a random game replays it" with scenarios {
  with_tool(() => {
    moves = "next 9\nchalk left\nnext 9\nwhy\n"
    first = run_command("", input: moves).stdout
    seed = first.words().last() else panic("it says goodbye")
    expect first.contains("This is seed {seed}")
    expect run_command("--seed {seed.trim_suffix(".")}", input: moves).stdout == first
  })
}

test "a term is three years unless you choose another" with scenarios {
  with_tool(() => {
    said = run_command("--seed 1", input: "next 99\n".repeat(12)).stdout
    expect said.contains("for 3 years") and said.contains("report for year 3")
    expect said.contains("Your term is over") and not said.contains("year 4")
  })
}

test "it opens with a welcome, and reads nothing after quit" with scenarios {
  with_tool(() => {
    result = run_command("--seed 3 --years 1", input: "collisions\nn\n{each("quit", "q")}\nnext\n")
    expect result.exit_code == 0
    expect result.stdout == """

      == The Custom of Umbrella Alley ==============================================
      The alley is a little narrower than two open umbrellas, and you are its warden
      for 1 year. Two people pass dry if both tilt left, or both tilt right, or one
      gets an umbrella clean over the other's. Coax your forty regulars into one
      custom before the big rains of November, when train delays mix the crowds.

      Below, each letter is a regular who tilts Left or Right, lifts Up or Ducks.
      Capitals are confident.
      Press Enter to let a week pass, or type "help". This is seed 3.

      == Week 1 of March, year 1: 32 weeks to the big rains ========================
      Early     LllRRrrrrrrrrrUuuDdd  mostly tilting right (11 of 20)
      Late      LLLlllllllllllRrUuud  mostly tilting left (14 of 20)
      Forecast  Wet, they say. The railway warns of delays.
      Purse     2 of 6 coins. lend NAME (1), persuade NAME (2), chalk TILT (3), next
      Nobody has collided yet.

      Week 1 of March, year 1. Not a drop. Nobody learns a thing.

      == Week 2 of March, year 1: 31 weeks to the big rains ========================
      Early     LllRRrrrrrrrrrUuuDdd  mostly tilting right (11 of 20)
      Late      LLLlllllllllllRrUuud  mostly tilting left (14 of 20)
      Forecast  A shower or two, they say.
      Purse     4 of 6 coins. lend NAME (1), persuade NAME (2), chalk TILT (3), next
      You hang up the warden's cap. To have this weather again, use --seed 3.

      """
  })
}
