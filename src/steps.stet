// Divides an entry with several arrows into its steps, and looks up their names.
part of entry

// A step, written out as an entry with one arrow is. One in brackets begins with the word before
// them, whose last name is its parent. `inner` has the step in brackets after each word of
// products.
data TypedStep {
  tokens: List<Token> = [],
  is_in_brackets: Bool = false,
  arrow_count: Int = 0,
  inner: List<Size?> = [],
}

fn TypedStep.add(edit self, token: Token) {
  if token == :arrow { @arrow_count += 1 }
  if token is :word(_) and @arrow_count > 0 { @inner.push(none) }
  @tokens.push(token)
}

// Returns the steps in the order of their arrows.
fn steps_of(tokens: [Token]) -> List<TypedStep> {
  var steps: List<TypedStep> = [TypedStep {}], current: Size = 0, outer = List<Size>()
  for at, token in tokens {
    match token {
      :open => {
        word_count = steps[current].inner.size
        if word_count == 0 or tokens[at - 1] is not :word(_) { fail Problem.bad_brackets }
        steps[current].inner[word_count - 1] = steps.size
        outer.push(current)
        current = steps.size
        steps.push(TypedStep { tokens: [tokens[at - 1]], is_in_brackets: true })
      }
      :close => current = outer.pop() else panic("only a step's own bracket closes it")
      :later => {
        current = steps.size
        steps.push(TypedStep {})
      }
      :word(_) | :arrow | :plus | :comma => steps[current].add(token)
    }
  }

  if not outer.is_empty() { fail Problem.bad_brackets }
  if steps.any(step => step.arrow_count > 1) { fail Problem.several_arrows }
  steps
}

// One half of a chain, with its names looked up.
data NamedSteps {
  half: Half,
  steps: List<LookedUp> = [],
  brackets: Links = Map(),
  has_counted_step: Bool = false,
}

// Returns the upper half, and the lower too if there's a ±.
fn look_up_steps(known: Table, tokens: [Token]) -> List<NamedSteps> {
  var halves: List<NamedSteps> = [NamedSteps { half: :upper }]
  if words_of(tokens).any(word => is_double_signed(word.glyphs)) {
    halves.push(NamedSteps { half: :lower })
  }

  for at, step in steps_of(tokens) {
    for edit named in halves { named.add(known, step) }
    if halves.any(named => named.steps[at].may_be_list) { fail Problem.list_of_decays }
  }

  if halves.any(named => named.has_counted_step) { fail Problem.counted_step }
  halves
}

fn NamedSteps.add(edit self, known: Table, step: TypedStep) {
  written = Written.of(step.tokens)
  role = if step.is_in_brackets { Role.product } else { Role.parent }
  before = names_in(known, role, word_in(@half, written.parent))
  if before.size > 1 and not step.is_in_brackets { fail Problem.not_one_parent }
  parent = before[before.size - 1]
  if parent.count > 1 { @has_counted_step = true }

  products = written.look_up_products(known, @half)
  for at, end in products.word_ends {
    inner = step.inner[at] else continue
    @brackets[Place { step: @steps.size, product: end - 1 }] = inner
  }

  @steps.push(LookedUp.of(parent, products.names, written.part_count))
}
