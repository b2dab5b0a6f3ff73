// These tests run the real main on a simulated machine.
import server/scenarios { CommandResult, run_command, write_file }
import ../model { Action, season_of }

const harvest: Str = embed "../../examples/harvest.txt"
const unpressed = "deliver 1 from Ana into bin ticket D1\n"
const overdrawn = "{unpressed}press 2 from bin into T1 oil 2\n"

fn with_tool(scene: fn()) {
  files = [("harvest", harvest), ("unpressed", unpressed), ("overdrawn", overdrawn)]
  scenarios.run(main, autostart: false, files: files.map(x => (x.0, x.1.bytes)), scene)
}

fn prints(lines: Str) -> CommandResult { CommandResult { stdout: "{lines}\n" } }

fn complains(exit_code: u8, message: Str) -> CommandResult {
  CommandResult { exit_code, stderr: "oil: {message}\n" }
}

test "check shows where the mass is" with scenarios {
  with_tool(() => {
    expect run_command("check harvest") == prints("""
      delivered   2300.000 kg
      in vessels   279.500 kg
      bottled      299.250 kg
      pulp        1710.000 kg
      sediment      10.000 kg
      spillage       1.250 kg
      """)
  })
}

test "a file that's refused or missing gets no answer" with scenarios {
  with_tool(() => {
    expect run_command("check overdrawn")
      == complains(1, "line 2: can't draw 2.000 kg from bin, which holds 1.000 kg")
    expect run_command("check missing") == complains(2, "\"missing\": no such file or folder")
    expect run_command("").exit_code == 2
  })
}

test "trace lists the lots and vessels that a delivery reached" with scenarios {
  with_tool(() => {
    expect run_command("trace harvest D2") == prints("""
      lot 2027-01  100.000 kg
      lot 2027-02  149.250 kg
      lot 2027-03   50.000 kg
      vessel T3  29.500 kg
      """)
    expect run_command("trace harvest D3") == prints("""
      lot 2027-02  149.250 kg
      vessel T1       50.000 kg
      vessel T3       29.500 kg
      vessel hopper  200.000 kg
      """)
    expect run_command("trace unpressed D1") == prints("no lot has any of it\nvessel bin  1.000 kg")
    expect run_command("trace harvest D9") == complains(1, "there's no delivery D9")
  })
}

test "shares shows a lot's growers, rounded or exact" with scenarios {
  with_tool(() => {
    expect run_command("shares harvest 2027-02") == prints("""
      Ana Ruiz   60.805 kg   40.74%
      Benito     30.403 kg   20.37%
      Carmen     58.042 kg   38.89%
      total     149.250 kg  100.00%
      """)
    expect run_command("shares harvest 2027-02 --exact") == prints("""
      Ana Ruiz  11/27
      Benito    11/54
      Carmen    7/18
      """)
    expect run_command("shares harvest 2027-09") == complains(1, "there's no lot 2027-09")
  })
}

test "a share that's too small to show is still listed" with scenarios {
  with_tool(() => {
    write_file(
      "drop",
      """
        deliver 0.001 from Ana into bin ticket D1
        deliver 999.999 from Ben into bin ticket D2
        press 1000 from bin into T1 oil 200 pulp 800
        bottle 1 from T1 into L1 oil 1
        """,
    )
    expect run_command("shares drop L1") == prints("""
      Ana    <0.001 kg   <0.01%
      Ben     1.000 kg  100.00%
      total   1.000 kg  100.00%
      """)
  })
}

test "a share's weight and its percent are each rounded by themselves" with scenarios {
  with_tool(() => {
    write_file(
      "drop",
      """
        deliver 0.001 from Ana into bin ticket D1
        deliver 0.099 from Ben into bin ticket D2
        press 0.1 from bin into T1 oil 0.1
        bottle 0.01 from T1 into vial oil 0.01
        deliver 1000 from Ben into bin ticket D3
        press 1000 from bin into T1 oil 1000
        bottle 1000.09 from T1 into drum oil 1000.09
        """,
    )
    expect run_command("shares drop vial") == prints("""
      Ana    <0.001 kg    1.00%
      Ben     0.010 kg   99.00%
      total   0.010 kg  100.00%
      """)
    expect run_command("shares drop drum") == prints("""
      Ana       0.001 kg   <0.01%
      Ben    1000.089 kg  100.00%
      total  1000.090 kg  100.00%
      """)
  })
}

test "accounts shows where each grower's fruit is" with scenarios {
  with_tool(() => {
    expect run_command("accounts harvest") == prints("""
      kg        delivered  in vessels  bottled      pulp  sediment  spillage
      Ana Ruiz   1000.000      12.019  160.805   820.000     6.667     0.509
      Benito      500.000       6.009   80.403   410.000     3.333     0.255
      Carmen      800.000     261.472   58.042   480.000     0.000     0.486
      total      2300.000     279.500  299.250  1710.000    10.000     1.250
      """)
    write_file("empty", "")
    expect run_command("accounts empty") == prints("""
      kg     delivered  in vessels  bottled   pulp  sediment  spillage
      total      0.000       0.000    0.000  0.000     0.000     0.000
      """)
  })
}

test "a name can't pass for another, or for the total" with scenarios {
  with_tool(() => {
    write_file(
      "alike",
      """
        deliver 1 from Ana into bin ticket D1
        deliver 2 from "Ana " into bin ticket D2
        deliver 7 from total into bin ticket D3
        press 10 from bin into T1 oil 10
        bottle 1 from T1 into L1 oil 1
        bottle 9 from T1 into L1\u{200e} oil 9
        """,
    )
    expect run_command("shares alike L1") == prints("""
      Ana      0.100 kg   10.00%
      'Ana '   0.200 kg   20.00%
      'total'  0.700 kg   70.00%
      total    1.000 kg  100.00%
      """)
    expect run_command("trace alike D1") == prints("""
      lot L1           1.000 kg
      lot $'L1\\u200e'  9.000 kg
      no vessel has any of it
      """)
  })
}

test "every command prints what the model says" (actions: List<Action>) with scenarios {
  set_time_limit(120s)

  // It ends by bottling from every tank that has oil, so that there are lots to ask about.
  season = season_of(
    actions + List.filled_by(6, tank => Action.step(:bottle, [(tank, :sevenths(2))], 0, 1))
  )
  with_tool(() => {
    write_file("season", season.file)
    for (command, output) in season.model.answers("season") {
      expect run_command(command) == CommandResult { stdout: output }
    }
  })
}
