// These tests run the real main on a simulated machine.
import server/scenarios { CommandResult, run_command, start_command, write_file }
import ./helpers { chain_rows, sample_table }

pub fn with_tool(scene: fn()) {
  scenarios.run(
    main,
    autostart: false,
    files: [
      ("table", "name,charge\nπ⁰,0\nγ,0\ne⁺,1\ne⁻,-1\n"),
      ("a", "\u{feff}π⁰ → e⁺e⁻γ\r\n"),
      ("b", "# Lee\npi0 -> gamma e- e+"),
    ],
    scene,
  )
}

// Runs the command on `input`, with `rows` as its table.
pub fn expect_run(rows: Str, input: Str, expected: CommandResult, options: Str = "") {
  with_tool(() => {
    write_file("table.csv", rows)
    expect run_command("--table table.csv {options}", input: input) == expected
  })
}

const readme: [u8] = embed "../README.md"
const papers: [u8] = embed "../examples/papers.txt"

test "the example in README.md runs just as shown" with scenarios {
  arguments = "--table examples/particles.csv examples/papers.txt"
  with_tool(() => {
    write_file("examples/particles.csv", sample_table)
    write_file("examples/papers.txt", papers)
    shown = "$ tmp/main {arguments}\n{run_command(arguments).stdout}"
    indented = shown.lines().map(line => if line.is_empty() { "\n" } else { "    {line}\n" })
    expect readme.contains(indented.join("") + "\n")
  })
}

test "entries from several files share a group" with scenarios {
  expected = "π⁰ → γ e⁺ e⁻  (2 entries)\n  a:1: π⁰ → e⁺e⁻γ\n  b:2: pi0 -> gamma e- e+\n"
  with_tool(() => {
    expect run_command("--table table a b") == CommandResult { stdout: expected }
  })
}

test "each file's entries keep their own line numbers, settled or not" with scenarios {
  a = "\u{feff}# From journals\r\nAbe: B⁰ → K*⁰γ\r\n\r\nBauer: B⁰ → K*₀⁰ π⁰\r\n"
    + "Chen: B0 -> K*0 gamma\r\n"
  b = "Diaz: $B^0 \\to \\gamma K^\{*0}$\nEze: B0 -> pi0 K_0^\{*0}\nFox: D₀ -> 2photon\n"
    + "Gupta: B0 -> K*2pi0\nHaas: B0 -> K* 2pi0"
  stdout = """
    B⁰ → K*⁰ γ  (2 entries)
      a.txt:2: Abe: B⁰ → K*⁰γ
      b.txt:1: Diaz: $B^0 \\to \\gamma K^\{*0}$

    B⁰ → K*₀⁰ π⁰  (2 entries)
      a.txt:4: Bauer: B⁰ → K*₀⁰ π⁰
      b.txt:2: Eze: B0 -> pi0 K_0^\{*0}

    B⁰ → K*⁰ π⁰ π⁰  (1 entry)
      b.txt:5: Haas: B0 -> K* 2pi0

    Unsettled  (3 entries)
      a.txt:5: Chen: B0 -> K*0 gamma
        K^*0 could be K*⁰ or K*₀⁰
      b.txt:3: Fox: D₀ -> 2photon
        D_0 isn't in the table (D⁰ has different superscripts or subscripts)
      b.txt:4: Gupta: B0 -> K*2pi0
        K^*2π0 could be K*⁰ π⁰ π⁰ or K*₂⁰ π⁰

    """

  with_tool(() => {
    write_file(
      "table.csv",
      "name,charge,aliases\nB⁰,0,\nK*⁰,0,\nK*₀⁰,0,\nK*₂⁰,0,\nD⁰,0,\nπ⁰,0,\nγ,0,photon\n",
    )
    write_file("a.txt", a)
    write_file("b.txt", b)
    expect run_command("-t table.csv a.txt b.txt") == CommandResult { exit_code: 1, stdout }
  })
}

test "with no file, it reads standard input" with scenarios {
  with_tool(() => {
    expect run_command("-t table", input: "") == CommandResult {}
    expect run_command("-t table", input: "pi0->γγ")
      == CommandResult { stdout: "π⁰ → γ γ  (1 entry)\n  stdin:1: pi0->γγ\n" }
  })
}

test "a line that isn't UTF-8 is unsettled, and the others are still read" with scenarios {
  expected = "π⁰ → γ γ  (1 entry)\n  c:2: π⁰ → γγ\n\n"
    + "Unsettled  (1 entry)\n  c:1: \u{fffd}\n    the line isn't UTF-8\n"
  with_tool(() => {
    write_file("c", concat([[0xb5], "\nπ⁰ → γγ\n"]))
    expect run_command("-t table c") == CommandResult { exit_code: 1, stdout: expected }
  })
}

test "a bad table or a missing file gives no report" with scenarios {
  with_tool(() => {
    write_file("quarks", "name,charge\nu,2/3\n")
    expect run_command("-t quarks a") == CommandResult {
      exit_code: 2,
      stderr: "reconcile: quarks:2: the charge has to be a whole number\n",
    }

    expect run_command(each("-t x a", "-t table a x"))
      == CommandResult { exit_code: 2, stderr: "reconcile: x: no such file or folder\n" }
    expect run_command("a").exit_code == 2
  })
}

test "bad markup in an alias refuses the table" with scenarios {
  rows = "name,charge,aliases\nφ,0,\nK⁰,0,\nK̄⁰,0,bar\{K}^0\n"
  stderr = "reconcile: table.csv:4: a bar before braces may have lost its backslash\n"
  expect_run(rows, "phi -> K0 Kbar0\n", CommandResult { exit_code: 2, stderr })
}

test "two rows that read the same refuse the table" with scenarios {
  rows = "name,charge\nφ,0\nK⁺,1\nK⁻,-1\nϕ,0\n"
  stderr = "reconcile: table.csv:5: φ already names the particle on line 2\n"
  expect_run(rows, "phi -> K+ K-\n", CommandResult { exit_code: 2, stderr })
}

test "lost output isn't a success" with scenarios {
  with_tool(() => {
    process = start_command("-t table a")
    process.close_output()
    expect process.wait_for_exit(1m) == 3
  })
}

test "--first-step pools the chains that begin alike" with scenarios {
  input = """
    B+ -> J/psi(-> mu+ mu-) K+
    B+ -> K+ J/psi, J/psi -> e+ e-
    B+ -> J/psi K+
    B+ -> D0(-> K± pi∓) pi+
    B -> J/psi K*(-> K+ pi-)
    B+ -> J/psi(-> mu+ mu+) K+
    B+ -> D0(-> K+pi) pi+

    """

  stdout = """
    B⁺ → J/ψ K⁺  (3 entries)
      stdin:1: B+ -> J/psi(-> mu+ mu-) K+
      stdin:2: B+ -> K+ J/psi, J/psi -> e+ e-
      stdin:3: B+ -> J/psi K+

    B⁺ → D⁰ π⁺  (1 entry)
      stdin:4: B+ -> D0(-> K± pi∓) pi+

    B⁰ → J/ψ K*⁰  (1 entry)
      stdin:5: B -> J/psi K*(-> K+ pi-)

    Unsettled  (2 entries)
      stdin:6: B+ -> J/psi(-> mu+ mu+) K+
        the charges don't balance: J/ψ has 0, and μ⁺ μ⁺ have +2
      stdin:7: B+ -> D0(-> K+pi) pi+
        a + or - might not be a sign, so put a space beside it

    """

  expect_run(chain_rows, input, CommandResult { exit_code: 1, stdout }, "--first-step")
}
