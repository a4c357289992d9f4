// Why the ratio of the host's shares is that of the other elements all along an addition.
part of specification

spec fn host_amount(alloy: Alloy, addition: Addition, element: Int) -> Int {
  alloy.measure.amount_of(element, values(addition.host))
}

proof fn ratio_is_kept(alloy: Alloy, addition: Addition, shares: [Fraction], ratio: [Integer]) {
  require shares.size == addition.host.size, fraction.are_in_same_ratio(shares, ratio)
  require alloy.measure.covers(addition.host.size)
  require every at, share in shares {
    share.is_ratio(host_amount(alloy, addition, at), alloy.measure.whole_amount(addition.host))
  }

  claim every at, number in ratio { number.value().sign() == value_at(addition.host, at).sign() }
  claim every share: Fraction { have_ratio(alloy, addition, addition.atoms_at(share), ratio) }

  prove alloy.measure.whole_amount(addition.host) >= 0
  prove every at, number in ratio {
    number.value().sign() == value_at(addition.host, at).sign()
  } by {
    prove host_amount(alloy, addition, at).sign() == value_at(addition.host, at).sign()
    prove shares[at].numerator.value().sign() == host_amount(alloy, addition, at).sign()
    prove shares[at].numerator.value().sign() == number.value().sign()
  }

  prove every share: Fraction { have_ratio(alloy, addition, addition.atoms_at(share), ratio) } by {
    atoms = addition.atoms_at(share)
    prove every one in 0..atoms.size {
      every other in 0..atoms.size {
        if one != addition.element and other != addition.element {
          alloy.measure.amount_of(one, atoms) * value_at(ratio, other)
            == alloy.measure.amount_of(other, atoms) * value_at(ratio, one)
        }
      }
    } by {
      (a, b) = (host_amount(alloy, addition, one), host_amount(alloy, addition, other))
      counts_agree(shares, ratio, one, other, a, b, alloy.measure.whole_amount(addition.host))
      host_is_diluted(alloy, addition, share, one)
      host_is_diluted(alloy, addition, share, other)
    }
  }
}

proof fn host_is_diluted(alloy: Alloy, addition: Addition, share: Fraction, element: Int) {
  require 0 <= element < addition.host.size
  claim element == addition.element
    or alloy.measure.amount_of(element, addition.atoms_at(share))
      == (share.denominator.value() - share.numerator.value())
        * host_amount(alloy, addition, element)
}

proof fn counts_agree(
  shares: [Fraction],
  ratio: [Integer],
  one: Int,
  other: Int,
  a: Int,
  b: Int,
  whole: Int,
) {
  require fraction.are_in_same_ratio(shares, ratio),
    0 <= one < shares.size,
    0 <= other < shares.size
  require shares[one].is_ratio(a, whole), shares[other].is_ratio(b, whole)
  claim a * value_at(ratio, other) == b * value_at(ratio, one)

  (x, y) = (value_at(ratio, one), value_at(ratio, other))
  prove every unit: Integer {
    if shares[one].is_ratio(x, unit.value()) and shares[other].is_ratio(y, unit.value()) {
      a * y == b * x
    }
  } by {
    // Both numbers are their amounts times unit / whole.
    fraction.ratios_agree(shares[one], x, unit.value(), a, whole)
    fraction.ratios_agree(shares[other], y, unit.value(), b, whole)  // It has the same unit.
  }
}
