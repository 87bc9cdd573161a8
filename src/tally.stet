// Counts the particles that were picked for a decay's products.
import ./decay { Particle }

// π⁺ π⁻ and π⁻ π⁺ have the same counts. Only proofs know the order in which they were picked.
pub type Tally { counts: Map<Particle, Int>, pub readonly picked: ProofOnly<List<Particle>> }
  claim every particle: Particle { (@counts.get(particle) else 0) == @picked.count_of(particle) }
  claim every _, count in @counts { count > 0 }

pub fn Tally.empty() -> Tally {
  claim result.picked.is_empty()

  Tally { counts: Map(), picked: proof_only([]) }
}

pub fn Tally.plus(self, particle: Particle) -> Tally {
  claim result.picked == @picked + [particle]

  var counts = @counts
  counts.get_or_insert(particle, 0) += 1
  Tally { counts, picked: proof_only(@picked + [particle]) }
}

pub fn Tally.agrees_with(self, other: Tally) -> Bool {
  claim result == is_permutation(@picked, other.picked)

  @counts == other.counts
}

// Tallies of one size compare by this as their sorted particles do.
pub fn Tally.sort_key(self) -> List<(Particle, Int)> {
  @counts.map((particle, count) => (particle, -count)).sorted()
}

pub fn Tally.particles(self) -> List<Particle> {
  claim is_permutation(result, @picked)

  var particles = List<Particle>()
  for particle, count in @counts {
    invariant every each: Particle {
      particles.count_of(each) == if _rest.has(each) { 0 } else { @picked.count_of(each) }
    }

    particles.grow_by(count, particle)
  }

  particles
}
