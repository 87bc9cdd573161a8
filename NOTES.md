# Notes

## Open questions about the spec
- **What is an "optional charge sign"?** Both likely readings are built. `±` and `∓` expand to two
  decays, one with all the upper signs and one with all the lower. A sign that's left out is filled
  in if exactly one decay then balances. A sign in parentheses, as in `B⁰⁽⁺⁾`, isn't expanded.
- **What if only one half of a `±` entry balances?** The whole entry is unsettled, since it probably
  has a typing mistake.
- **Is a decay equivalent to its charge conjugate?** Not here. They're made of different particles
  of the table, so they're two groups.
- **What do the table and the entries look like?** The spec doesn't say. README.md has the formats.

## Rules that must always hold
1. The order in which products are written never affects grouping.
2. Particles that differ in the table are never merged because their flattened names agree.
3. A decay is accepted only if its whole-number charges balance exactly.
4. An entry that could mean two things is reported, and never guessed.
5. No entry is lost: each is in a group, or is listed as unsettled with a reason.
