// What a hen makes of a male whom she has watched.

pub const male_count = 24

pub type MaleId = Int where 0 <= it < male_count

// The percentage of a hen's opinion that comes from a male's company. The rest comes from his
// effort, and she never ignores either.
pub type Copying = Int where 5 <= it <= 95

// What she saw while she stood at his ring: his stamps, and the hens and decoys who stood with her.
pub data Visit { male: MaleId, stamps: u16, hens: u16, decoys: u16 }

pub fn for_effort(visit: Visit, copying: Copying) -> Int { Int(visit.stamps) * (100 - copying) }

// His first three admirers are each worth three stamps. After that he's plainly popular, and each
// one more is worth a single stamp.
pub fn for_company(visit: Visit, copying: Copying) -> Int {
  admirers = Int(visit.hens) + visit.decoys
  (admirers + 2 * min(admirers, 3)) * copying
}

pub fn of(visit: Visit, copying: Copying) -> Int {
  for_effort(visit, copying) + for_company(visit, copying)
}

pub proof fn decoys_and_effort_impress(visit: Visit, copying: Copying, more: u16) {
  claim if more > visit.decoys {
    of(Visit { ..visit, decoys: more }, copying) > of(visit, copying)
  }

  claim if more > visit.stamps {
    of(Visit { ..visit, stamps: more }, copying) > of(visit, copying)
  }
}

pub proof fn decoys_pass_for_hens(a: Visit, b: Visit, copying: Copying) {
  claim if a.stamps == b.stamps and a.hens + a.decoys == b.hens + b.decoys {
    of(a, copying) == of(b, copying)
  }
}

// The male of whom she thinks most.
pub fn favorite(visits: [Visit], copying: Copying) -> MaleId? {
  claim (result is none) == visits.is_empty()
  claim if result is some(male) {
    any best in visits {
      best.male == male and every other in visits { of(other, copying) <= of(best, copying) }
    }
  }

  visits.max_by(visit => of(visit, copying))?.male
}
