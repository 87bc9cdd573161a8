// These tests run the real main on a simulated machine.
import server/scenarios { CommandResult, run_command, start_command, write_file }
import ./helpers { chain_rows }

pub fn with_tool(scene: fn()) {
  scenarios.run(
    main,
    autostart: false,
    files: [
      ("table", "name,charge\nπ⁰,0\nγ,0\ne⁺,1\ne⁻,-1\n"),
      ("a", "\u{feff}π⁰ → e⁺e⁻γ\r\n"),
      ("b", "# Lee\npi0 -> gamma e- e+"),
    ],
    scene,
  )
}

// Runs the command on `input`, with `rows` as its table.
pub fn expect_run(rows: Str, input: Str, expected: CommandResult, options: Str = "") {
  with_tool(() => {
    write_file("table.csv", rows)
    expect run_command("--table table.csv {options}", input: input) == expected
  })
}

test "entries from several files share a group" with scenarios {
  expected = "π⁰ → γ e⁺ e⁻  (2 entries)\n  a:1: π⁰ → e⁺e⁻γ\n  b:2: pi0 -> gamma e- e+\n"
  with_tool(() => {
    expect run_command("--table table a b") == CommandResult { stdout: expected }
  })
}

test "with no file, it reads standard input" with scenarios {
  with_tool(() => {
    expect run_command("-t table", input: "") == CommandResult {}
    expect run_command("-t table", input: "pi0->γγ")
      == CommandResult { stdout: "π⁰ → γ γ  (1 entry)\n  stdin:1: pi0->γγ\n" }
  })
}

test "a line that isn't UTF-8 is unsettled, and the others are still read" with scenarios {
  expected = "π⁰ → γ γ  (1 entry)\n  c:2: π⁰ → γγ\n\n"
    + "Unsettled  (1 entry)\n  c:1: \u{fffd}\n    the line isn't UTF-8\n"
  with_tool(() => {
    write_file("c", concat([[0xb5], "\nπ⁰ → γγ\n"]))
    expect run_command("-t table c") == CommandResult { exit_code: 1, stdout: expected }
  })
}

test "a bad table or a missing file gives no report" with scenarios {
  with_tool(() => {
    write_file("quarks", "name,charge\nu,2/3\n")
    expect run_command("-t quarks a") == CommandResult {
      exit_code: 2,
      stderr: "reconcile: quarks:2: the charge has to be a whole number\n",
    }

    expect run_command(each("-t x a", "-t table a x"))
      == CommandResult { exit_code: 2, stderr: "reconcile: x: no such file or folder\n" }
    expect run_command("a").exit_code == 2
  })
}

test "lost output isn't a success" with scenarios {
  with_tool(() => {
    process = start_command("-t table a")
    process.close_output()
    expect process.wait_for_exit(1m) == 3
  })
}

test "--first-step pools the chains that begin alike" with scenarios {
  input = """
    B+ -> J/psi(-> mu+ mu-) K+
    B+ -> K+ J/psi, J/psi -> e+ e-
    B+ -> J/psi K+
    B+ -> D0(-> K± pi∓) pi+
    B -> J/psi K*(-> K+ pi-)
    B+ -> J/psi(-> mu+ mu+) K+
    B+ -> D0(-> K+pi) pi+

    """

  stdout = """
    B⁺ → J/ψ K⁺  (3 entries)
      stdin:1: B+ -> J/psi(-> mu+ mu-) K+
      stdin:2: B+ -> K+ J/psi, J/psi -> e+ e-
      stdin:3: B+ -> J/psi K+

    B⁺ → D⁰ π⁺  (1 entry)
      stdin:4: B+ -> D0(-> K± pi∓) pi+

    B⁰ → J/ψ K*⁰  (1 entry)
      stdin:5: B -> J/psi K*(-> K+ pi-)

    Unsettled  (2 entries)
      stdin:6: B+ -> J/psi(-> mu+ mu+) K+
        the charges don't balance: J/ψ has 0, and μ⁺ μ⁺ have +2
      stdin:7: B+ -> D0(-> K+pi) pi+
        a + or - might not be a sign, so put a space beside it

    """

  expect_run(chain_rows, input, CommandResult { exit_code: 1, stdout }, "--first-step")
}
