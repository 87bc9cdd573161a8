// Why `precedes` puts any chains in just one order.
part of chain

pub proof fn is_an_order(chains: [Chain]) {
  claim is_strict_weak_order(chains, (a, b) => precedes(a, b))
  claim every a in chains {
    every b in chains { a == b or precedes(a, b) or precedes(b, a) }
  }

  prove every a in chains {
    every b in chains { (a == b or precedes(a, b)) != precedes(b, a) }
  } by {
    one_comes_first(a, b)
  }

  prove every a in chains {
    every b in chains {
      every c in chains {
        if precedes(a, b) and precedes(b, c) { precedes(a, c) }
      }
    }
  } by {
    order_carries_over(a, b, c)
  }
}

proof fn one_comes_first(a: Chain, b: Chain) {
  claim (a == b or precedes(a, b)) != precedes(b, a)

  prove every i in 0..min(a.products.size, b.products.size) {
    (a.products[i] == b.products[i] or precedes(a.products[i], b.products[i]))
      != precedes(b.products[i], a.products[i])
  } by {
    one_comes_first(a.products[i], b.products[i])
  }

  at = a.products.value.common_prefix(b.products.value).size
  prove every i in 0..at { a.products[i] == b.products[i] }
  if a.particle != b.particle { return }
  if at == a.products.size and at == b.products.size {
    prove a == b
  } else if at == a.products.size
      or (at < b.products.size and precedes(a.products[at], b.products[at])) {
    prove precedes(a, b)
  } else {
    prove precedes(b, a)
  }
}

proof fn order_carries_over(a: Chain, b: Chain, c: Chain) {
  claim if precedes(a, b) and precedes(b, c) { precedes(a, c) }

  prove every i in 0..min(a.products.size, min(b.products.size, c.products.size)) {
    if precedes(a.products[i], b.products[i]) and precedes(b.products[i], c.products[i]) {
      precedes(a.products[i], c.products[i])
    }
  } by {
    order_carries_over(a.products[i], b.products[i], c.products[i])
  }
}
