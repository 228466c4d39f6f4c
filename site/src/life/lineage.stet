// Who a male is: what he's born with, and from whom.
import ./dice { Dice }

const names: List<Text> = """
  Abner Alder Amos Ansel Arlo Asa Barley Basil Bram Buck Burr Cal Chester Clem Cyrus Dell Dusty Eli
  Elmer Emmett Ezra Felix Finch Flint Floyd Gus Hank Harlan Hiram Homer Ike Ira Jasper Jed Jonah Lem
  Linus Lyle Milo Moss Ned Newt Obie Orrin Otis Percy Pike Quill Reed Roscoe Rufus Rye Sage Sedge
  Silas Sorrel Tad Teasel Thatch Tuck Vern Virgil Wade Wilbur Wyatt Yarrow Zeke
  """.words()
  .list()
  .map(word => word.utf8_lossy())

// How many stamps he puts into a bout when he's trying his hardest.
pub type Vigor = Int where 7 <= it <= 15

pub data Identity {
  name: Text,
  vigor: Vigor,
  first_year: Int = 1,
  last_year: Int,
  father: Text? = none,
}

// A male who first dances in `year`, and whose name isn't one of those that are `taken`. Each of
// the `fathers` is as likely as any other to be his.
pub fn hatch(year: Int, fathers: [Identity], taken: [Text], edit dice: Dice) -> Identity {
  claim not taken.has(result.name) and result.first_year == year
  claim (result.father is none) == fathers.is_empty()
  claim if result.father is some(name) { fathers.any(father => father.name == name) }

  father = if fathers.is_empty() { none } else { some(fathers[dice.below(fathers.size)]) }
  free = names.filter(name => not taken.has(name))
  from_mother = 7 + dice.below(5) + dice.below(5)
  Identity {
    name: free[dice.below(free.size)],
    vigor: ((father?.vigor else from_mother) + from_mother + dice.below(2)) / 2,
    first_year: year,
    last_year: year + 2 + dice.below(5),
    father: father?.name,
  }
}
