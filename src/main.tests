// These tests run the real main on a simulated machine.
import server/scenarios { CommandResult, run_command, start_command, write_file }
import ./helpers { chain_rows, mesons, mixed_rows }

pub fn with_tool(scene: fn()) {
  scenarios.run(
    main,
    autostart: false,
    files: [
      ("table", "name,charge\nπ⁰,0\nγ,0\ne⁺,1\ne⁻,-1\n"),
      ("a", "\u{feff}π⁰ → e⁺e⁻γ\r\n"),
      ("b", "# Lee\npi0 -> gamma e- e+"),
    ],
    scene,
  )
}

// Runs the command on `input`, with `rows` as its table.
pub fn expect_run(rows: Str, input: Str, expected: CommandResult, options: Str = "") {
  with_tool(() => {
    write_file("table.csv", rows)
    expect run_command("--table table.csv {options}", input: input) == expected
  })
}

test "entries from several files share a group" with scenarios {
  expected = "π⁰ → γ e⁺ e⁻  (2 entries)\n  a:1: π⁰ → e⁺e⁻γ\n  b:2: pi0 -> gamma e- e+\n"
  with_tool(() => {
    expect run_command("--table table a b") == CommandResult { stdout: expected }
  })
}

test "with no file, it reads standard input" with scenarios {
  with_tool(() => {
    expect run_command("-t table", input: "") == CommandResult {}
    expect run_command("-t table", input: "pi0->γγ")
      == CommandResult { stdout: "π⁰ → γ γ  (1 entry)\n  stdin:1: pi0->γγ\n" }
  })
}

test "a line that isn't UTF-8 is unsettled, and the others are still read" with scenarios {
  expected = "π⁰ → γ γ  (1 entry)\n  c:2: π⁰ → γγ\n\n"
    + "Unsettled  (1 entry)\n  c:1: \u{fffd}\n    the line isn't UTF-8\n"
  with_tool(() => {
    write_file("c", concat([[0xb5], "\nπ⁰ → γγ\n"]))
    expect run_command("-t table c") == CommandResult { exit_code: 1, stdout: expected }
  })
}

test "a bad table or a missing file gives no report" with scenarios {
  with_tool(() => {
    write_file("quarks", "name,charge\nu,2/3\n")
    expect run_command("-t quarks a") == CommandResult {
      exit_code: 2,
      stderr: "reconcile: quarks:2: the charge has to be a whole number\n",
    }

    expect run_command(each("-t x a", "-t table a x"))
      == CommandResult { exit_code: 2, stderr: "reconcile: x: no such file or folder\n" }
    expect run_command("a").exit_code == 2
  })
}

test "lost output isn't a success" with scenarios {
  with_tool(() => {
    process = start_command("-t table a")
    process.close_output()
    expect process.wait_for_exit(1m) == 3
  })
}

test "a label or a comment doesn't swallow the entry beside a stray line break" with scenarios {
  line_break = each("\r", "\u{b}", "\u{c}", "\u{85}", "\u{2028}", "\u{2029}")
  first = each("Abe: D0 -> K- pi+", "# My list")
  with_tool(() => {
    write_file("table.csv", mesons)
    ran = run_command("-t table.csv", input: "{first}{line_break}Lee: D0 -> K+ pi-\n")
    expect ran.exit_code == 1 and ran.stdout.starts_with("Unsettled  (1 entry)\n  stdin:1: {first}")
    expect ran.stdout.ends_with(
      "K+ pi-\n    this may be several lines, so end each with LF or CR LF\n"
    )
  })
}

test "a line may begin or end with a stray line break" with scenarios {
  stdout = "η → γ γ  (1 entry)\n  stdin:2: η → γγ\n"
  expect_run(mesons, "\u{c}# Page 2\r\r\n\u{c}η → γγ\r", CommandResult { stdout })
}

test "a comment is still one after a byte-order mark, where two files were joined" with scenarios {
  stdout = "η → γ γ  (1 entry)\n  stdin:1: η → γγ\n"
  expect_run(mesons, "\u{feff}η → γγ\n\u{feff}# Withdrawn: η → γγ\n", CommandResult { stdout })
}

test "--first-step pools the chains that begin alike" with scenarios {
  input = """
    B+ -> J/psi(-> mu+ mu-) K+
    B+ -> K+ J/psi, J/psi -> e+ e-
    B+ -> J/psi K+
    B+ -> D0(-> K± pi∓) pi+
    B -> J/psi K*(-> K+ pi-)
    B+ -> J/psi(-> mu+ mu+) K+
    B+ -> D0(-> K+pi) pi+

    """

  stdout = """
    B⁺ → J/ψ K⁺  (3 entries)
      stdin:1: B+ -> J/psi(-> mu+ mu-) K+
      stdin:2: B+ -> K+ J/psi, J/psi -> e+ e-
      stdin:3: B+ -> J/psi K+

    B⁺ → D⁰ π⁺  (1 entry)
      stdin:4: B+ -> D0(-> K± pi∓) pi+

    B⁰ → J/ψ K*⁰  (1 entry)
      stdin:5: B -> J/psi K*(-> K+ pi-)

    Unsettled  (2 entries)
      stdin:6: B+ -> J/psi(-> mu+ mu+) K+
        the charges don't balance: J/ψ has 0, and μ⁺ μ⁺ have +2
      stdin:7: B+ -> D0(-> K+pi) pi+
        a + or - might not be a sign, so put a space beside it

    """

  expect_run(chain_rows, input, CommandResult { exit_code: 1, stdout }, "--first-step")
}

test "the space after \\rm hides no count or doubtful +, and cuts no name in two" with scenarios {
  input = """
    B^0 \\to 3\{\\rm K}^0_S
    B^0 \\to 3\\mathrm \{K}^0_S
    \\Upsilon(4\{\\rm S}) \\to B^+ B^-
    B^0 \\to J/\{\\rm  \\psi} \{\\rm K}^0_\{\\rm S}
    \{\\rm D}^0 \\to \\pi+ \{\\rm K}
    \{\\rm D}^0 \\to \\pi+\{\\rm K}
    \{\\rm D}^0 \\to \{\\rm K}+\{\\rm \\pi}
    D^0 \\to \\pi+\\rm K

    """

  stdout = """
    B⁰ → K⁰_S K⁰_S K⁰_S  (2 entries)
      stdin:1: B^0 \\to 3\{\\rm K}^0_S
      stdin:2: B^0 \\to 3\\mathrm \{K}^0_S

    Υ(4S) → B⁺ B⁻  (1 entry)
      stdin:3: \\Upsilon(4\{\\rm S}) \\to B^+ B^-

    B⁰ → J/ψ K⁰_S  (1 entry)
      stdin:4: B^0 \\to J/\{\\rm  \\psi} \{\\rm K}^0_\{\\rm S}

    D⁰ → K⁻ π⁺  (1 entry)
      stdin:5: \{\\rm D}^0 \\to \\pi+ \{\\rm K}

    Unsettled  (3 entries)
      stdin:6: \{\\rm D}^0 \\to \\pi+\{\\rm K}
        a + or - might not be a sign, so put a space beside it
      stdin:7: \{\\rm D}^0 \\to \{\\rm K}+\{\\rm \\pi}
        a + or - might not be a sign, so put a space beside it
      stdin:8: D^0 \\to \\pi+\\rm K
        a + or - might not be a sign, so put a space beside it

    """

  expect_run(mixed_rows, input, CommandResult { exit_code: 1, stdout })
}

test "an alias with \\rm in it is one alias" with scenarios {
  rows = "name,charge,aliases\nB⁺,1,\nψ(2S),0,\\psi(2\{\\rm S}) psi'\nK⁺,1,\n"
  input = """
    B^+ \\to \\psi(2\{\\rm S}) K^+
    B+ -> K+ psi(2S)
    B+ -> psi' K+

    """

  stdout = """
    B⁺ → ψ(2S) K⁺  (3 entries)
      stdin:1: B^+ \\to \\psi(2\{\\rm S}) K^+
      stdin:2: B+ -> K+ psi(2S)
      stdin:3: B+ -> psi' K+

    """

  expect_run(rows, input, CommandResult { stdout })
}

test "the hyphen of K-star isn't a minus, though a name follows" with scenarios {
  input = """
    B0 -> K-stargamma
    B+ -> K-starplus gamma
    B+ -> eta–primeK+
    J/psi -> p-barp
    D0 -> K-minuspi-plus
    B0 -> K−starpi
    B0 -> K^-starpi
    B0 -> K-starpi

    """

  stdout = """
    B⁰ → K*⁰ γ  (1 entry)
      stdin:1: B0 -> K-stargamma

    B⁺ → K*⁺ γ  (1 entry)
      stdin:2: B+ -> K-starplus gamma

    B⁺ → η′ K⁺  (1 entry)
      stdin:3: B+ -> eta–primeK+

    J/ψ → p p̄  (1 entry)
      stdin:4: J/psi -> p-barp

    D⁰ → K⁻ π⁺  (1 entry)
      stdin:5: D0 -> K-minuspi-plus

    B⁰ → K*⁻ π⁺  (2 entries)
      stdin:6: B0 -> K−starpi
      stdin:7: B0 -> K^-starpi

    Unsettled  (1 entry)
      stdin:8: B0 -> K-starpi
        the missing signs could give B⁰ → K*⁺ π⁻ or B⁰ → K*⁰ π⁰

    """

  expect_run(mixed_rows, input, CommandResult { exit_code: 1, stdout })
}

test "a bar that has lost its backslash isn't put on the name before it" with scenarios {
  input = """
    B^0 \\to D^\{0}\\bar\{K}^\{0}
    B0 -> D0 Kbar\{}^0
    B0 -> D0bar K0
    B0 -> D0barK0
    B^0 \\to D^\{0}bar\{K}^\{0}
    B0 -> D0 bar\{ K}0
    B0 -> D0 bar\{\\rm K}0
    B0 -> bar\{\\rm K}0 D0
    B0 -> D0-bar\{K}0
    B0 -> D0bar\\mathrm\{K}0

    """

  stdout = """
    B⁰ → D⁰ K̄⁰  (2 entries)
      stdin:1: B^0 \\to D^\{0}\\bar\{K}^\{0}
      stdin:2: B0 -> D0 Kbar\{}^0

    B⁰ → D̄⁰ K⁰  (2 entries)
      stdin:3: B0 -> D0bar K0
      stdin:4: B0 -> D0barK0

    Unsettled  (6 entries)
      stdin:5: B^0 \\to D^\{0}bar\{K}^\{0}
        a bar before braces may have lost its backslash
      stdin:6: B0 -> D0 bar\{ K}0
        a bar before braces may have lost its backslash
      stdin:7: B0 -> D0 bar\{\\rm K}0
        a bar before braces may have lost its backslash
      stdin:8: B0 -> bar\{\\rm K}0 D0
        a bar before braces may have lost its backslash
      stdin:9: B0 -> D0-bar\{K}0
        a bar before braces may have lost its backslash
      stdin:10: B0 -> D0bar\\mathrm\{K}0
        a bar before braces may have lost its backslash

    """

  expect_run(mixed_rows, input, CommandResult { exit_code: 1, stdout })
}

test "a bar over two names is refused, though the second has its own" with scenarios {
  input = """
    \\phi \\to K^0\\overline\{K^0}
    \\phi \\to \\overline\{K^0}\\bar\{K}^0
    \\phi \\to \\overline\{K^0\\bar\{K}^0}
    \\phi \\to \\overline\{K^0 anti-K^0}
    \\phi \\to \\overline\{K^0 Kbar^0}

    """

  stdout = """
    φ → K⁰ K̄⁰  (1 entry)
      stdin:1: \\phi \\to K^0\\overline\{K^0}

    φ → K̄⁰ K̄⁰  (1 entry)
      stdin:2: \\phi \\to \\overline\{K^0}\\bar\{K}^0

    Unsettled  (3 entries)
      stdin:3: \\phi \\to \\overline\{K^0\\bar\{K}^0}
        a bar covers more than one letter
      stdin:4: \\phi \\to \\overline\{K^0 anti-K^0}
        a bar covers more than one letter
      stdin:5: \\phi \\to \\overline\{K^0 Kbar^0}
        a bar covers more than one letter

    """

  expect_run(mixed_rows, input, CommandResult { exit_code: 1, stdout })
}
