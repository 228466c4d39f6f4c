// What any bird can see by looking around the display ground, which is called a lek.
import ./male { Male }
import ./rings { Rings }

pub data Company { hens: u16 = 0, decoys: u16 = 0 }

// No bird can tell a decoy from a hen.
pub fn Company.size(self) -> Int { Int(@hens) + @decoys }

// `company` has an item for each male.
pub data Lek { males: [Male], company: [Company], rings: read Rings }
