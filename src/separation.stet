// How the beams end a doubt: a bag casts a shadow of its own, which fits it and not its rival. A
// checkpoint's tag can end one too, as in checkpoints.stet.
part of belt

// Call this for a shadow that fits `owner`, and that it had to itself.
fn separate(edit owner: Bag, edit others: List<Bag>, shadow: Shadow) {
  proved require could_cast(owner.length, shadow)
  claim owner == Bag { ..old owner, rivals: owner.rivals }
  claim follows(old owner, owner, old others + [old owner], old owner, shadow)
  claim others.size == (old others).size
  claim every i, each in others { each == Bag { ..(old others)[i], rivals: each.rivals } }
  claim every i in 0..others.size {
    follows((old others)[i], others[i], old others + [old owner], old owner, shadow)
  }

  ruled_out = owner.rule_out_rivals(shadow, others.map(it => it.id))
  for edit other in others {
    if ruled_out.has(other.id) { other.rivals.retain(rival => rival.id() != owner.id) }
  }
}

// Whether a bag is one of those that were on the belt, as it may be after the shadow of `owner`.
spec fn is_fair(before: [Bag], later: Bag, owner: Bag, shadow: Shadow) -> Bool {
  any earlier in before { follows(earlier, later, before, owner, shadow) }
}

// A bag keeps each rival, unless one of the two is the owner, and the shadow rules out the other.
spec fn follows(earlier: Bag, later: Bag, bags: [Bag], owner: Bag, shadow: Shadow) -> Bool {
  later.id == earlier.id and every rival in earlier.rivals {
    later.may_be(rival)
      or (earlier == owner and rules_out(bags, owner, shadow, rival))
      or (rival.id() == owner.id and any mirror in owner.rivals {
        mirror.id() == earlier.id and rules_out(bags, owner, shadow, mirror)
      })
  }
}

spec fn rules_out(bags: [Bag], owner: Bag, shadow: Shadow, rival: Rival) -> Bool {
  is_nearby = rival.id() != owner.id and bags.any(it => it.id == rival.id())
  could_cast(owner.length, shadow) and is_evidence(shadow, rival, is_nearby)
}

proof fn fair_in_any_order(one: [Bag], other: [Bag], later: Bag, owner: Bag, shadow: Shadow) {
  require every each in one { other.has(each) }
  require every each in other { one.has(each) }
  require is_fair(one, later, owner, shadow)
  claim is_fair(other, later, owner, shadow)
}
