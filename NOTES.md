# Notes

## Open questions about the spec
- **May several later decays move in a doubtful mark's second reading?** They do, as they do for open
  names, by rule 4. The ticket only asks it of open names, so a rare entry with none is now reported too:
  `Z -> phi(-> pi+gamma K e-) eta(-> K+gamma pi e-), pi0 -> 2gamma, K0 -> 2gamma`.
- **Should `bar{K}` in the table refuse it?** The ticket only speaks of entries. It does, as any other
  problem with the markup does.

## Rules that must always hold
1. The order in which products are written never affects grouping, if they have spaces between them.
   That goes for any step's products, each with its brackets. README.md gives the limits for names
   that are run together.
2. Particles that differ in the table are never merged because their flattened names agree.
3. A decay is accepted only if its whole-number charges balance exactly.
4. An entry that could mean two things is reported, and never guessed.
5. No entry is lost: each is in a group, or is listed as unsettled with a reason.
6. No line with an arrow in its label joins a group.
7. The rules on labels and doubtful marks only move entries to the unsettled list. They never settle
   one, or put one in another group.
8. A chain is accepted only if charge balances exactly at every step, with every copy of a counted name,
   and each step's parent is the very particle that an earlier step produced.
9. Without `--first-step`, different chains never share a group.
10. `--first-step` never changes which entries are unsettled, or why.
11. No entry is listed twice in a group.
12. A settled entry with counts joins just the groups that it would join written out.
13. A name gets the same answer in `{\rm …}` as in `\mathrm{…}`.

## Other rules
- A `±` entry is unsettled as a whole if only one half balances. A sign in parentheses, as in `B⁰⁽⁺⁾`,
  isn't expanded.
- A decay and its charge conjugate are two groups.
- A spelling that the table lists, as a name or an alias, always means that row, and isn't split
  into shorter names. So an alias such as `K*0` is how a group decides a flattened name.
- A character typed on the baseline can match a script in the table. One typed as a script matches
  only that script. `+`, `-`, `*` and a prime mean the same raised or on the baseline.
- A word that the table doesn't list is ambiguous if it's one name and also several. With ν and ν_μ
  in the table, `numu` is, though `munu` is settled.
- Spelled-out letters are read before the table is consulted. A Latin letter before a Greek name stays
  Latin, as in `etau`, `psigma`, `Beta` and `Zeta`, but for `beta` and `zeta`. `\etau` is η u.
- A raised o, as in `πº` or `pi^o`, is a zero unless another raised letter is beside it.
- `ℓ` is a plain l, so `Kℓ` can match a table's Kₗ.
- Charge chooses among missing signs, but never among two readings of a name.
- A missing bar is never filled in. `D` stands for D⁺, D⁰ and D⁻, and not D̄⁰.
- An open name (see README.md) can only unsettle an entry. It never settles one or changes its
  groups, and any other problem, in either half of a `±`, is reported first.
- An alias can be open. With the alias `antikaon⁰` on K̄⁰, `antikaon` is. The negative row is found by
  the typed name or the barred row's own, among names and aliases.
- A 0 that's read as a subscript isn't a sign. So `Kbar*0` can be open if only K̄\*₀⁰ fits it.
- A name that has no sign in the table may be typed with the right one, as in `p⁺` or `Z⁰`.
- A bar may end a neutral name, as in `D0bar`, but not a charged one, where its meaning is unclear.
  Likewise its braces may cover a 0, but no other sign: `\overline{\Sigma^+}` is unsettled.
- A bar's braces may not cover a second letter on the baseline, even one with a bar of its own.
- Spaces directly after `\rm` or `\mathrm` count for nothing, in entries and in the table. A `\,`
  there is still a space.
- Without braces, `^` and `_` cover one symbol, which may be spelled out, as `mu`, `star` and `+-` are.
- A hyphen or an en dash before `star`, `prime`, `bar`, `plus`, `minus` or `zero` only joins it to its
  name, whatever follows, as in `K-starpi` and `p-barp`. A true minus (U+2212), any dash in a
  superscript, and the dash of `+-` are signs.
- Those words also join the name before them across one space, unless they run on into an ASCII
  letter. A `bar` that runs on into any other letter, as in `D0 bar\Sigma`, is unsettled too.
- A `bar` with no backslash is a problem with the markup, even in the table, if braces that begin with
  a letter come directly after it. Fonts, `$` and `\!` count for nothing there, and inside the braces nor
  do spaces, braces or a bar. It's still a suffix in `D0bar {K}0`, `Kbar{}^0` and `nubar{_e}`.
- Each step has one parent and at least two products. Collisions and `+ c.c.` are unsettled.
- A count is on the baseline, with no other baseline digit after it. So `2³He` has one, and `23He`
  doesn't. It may follow a name's own digit, as in `pi02pi0`.
- A product whose digit could be a count or a flattened script is an ambiguous name. So is `3He`, if
  the table has both ³He and He.
- `2pi+K` is reported if either `pi+ pi+K` or `2pi + K` leaves a doubt, so a few entries are unsettled
  though they'd be settled written out.
- A word that's a count and a listed spelling counts that whole spelling. If the table lists `numu`,
  `2numu` isn't ν ν μ.
- An unknown or ambiguous word is shown with its counts, and its readings with every copy.
- Brackets and semicolons only make steps in a line with several arrows, and only on the baseline.
  Any other semicolon, `\left`, `\right` or bracket, even a spare `)`, is part of a name.
- A step's brackets follow no product if a comma or a lone `+` is just before them. `(-->` opens a step.
- An arrow inside any brackets, even a name's, never begins a later decay.
- A later decay's own products count among those that its parent may fit, so `…, K -> K gamma` is
  unsettled. Each half of a `±` finds its own product.
- If a later decay fits one product, but several in a second reading, the entry is reported when a
  different chain then balances, with each later decay on any earlier product that it fits. So
  `Z -> tau+ tau-, tau-->pi nu` is reported, and `Z -> tau+ tau-, tau-->pi- nu` is settled.
- An open name's negative row doesn't count in choosing a later decay's product. But in looking for
  another chain, each later decay may be about any earlier product that it then fits and that has no
  other step. Any number of them may move at once.
- A chain's reasons come in README.md's order, whichever half of a `±` has them. Of several chains
  that balance, the first two are shown. An open name's two are in that order too. One is the chain
  that would be settled. The other moves no later decay if it can, or else just one whose parent is
  open. Failing that, the later decays are placed in turn, each where it gives the first chain.
- A line ends at LF or CR LF. One with any other line break in the middle (a lone CR, VT, FF, NEL,
  U+2028 or U+2029) is unsettled, even if it begins with `#`, since it may hold several entries.
- A soft hyphen, a zero-width space, a word joiner or a byte-order mark is ignored wherever it is,
  even before the `#` of a comment.
- A label runs to the line's last colon. An arrow counts anywhere in it, even in a script or as the
  start of `\top`. It's reported after bad UTF-8 and a stray line break, and before any other problem.
- A `+` between spaces separates two products.
- Which marks are doubtful (see README.md) goes by the names of the first reading, in either half of
  a `±`. So only the last `+` of `K+pi+pi` is, as the first is followed by π⁺.
- A second reading with both an unknown name and an ambiguous one is reported, whichever steps they're
  in.
- A `+` touches the next name across braces and `$`, as in `K{+}\pi`. One that a `^` or a `_` makes a
  script by itself, as in `K^ +pi` or `D_+K`, isn't plain.
- A part between commas that has no name, such as a lone `+`, counts as empty. A comma in a label,
  in a script or before the arrow divides nothing, and in the table it's the same as a space.
- An unsettled entry shows its first problem, and an ambiguous one shows two of its readings.
- Commas that may separate decays are reported after any problem with the notation or a name, and
  before any with charges or missing signs, whichever half of a `±` has it.
- Groups and entries are printed in the order they were met, and products in the table's order.
- The whole table is refused if two rows list spellings that read the same (such as `φ` and `ϕ`), a
  sign disagrees with its charge, a name has a `±`, or a charge isn't a 32-bit whole number.
- It's also refused if a neutral particle's name ends in a plain 0, as `pi0` does, since that could
  be a charge or a subscript. An alias may.
- Nor may a neutral particle's name have a 0 that only looks like its sign, as in `rho0(770)`, `a10` or
  `Σ⁰bar`, if the table has charged states of that particle and no other neutral one. An alias may.
