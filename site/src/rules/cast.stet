// The people of Port Regret.
import json { Json }

pub table Pronouns | they: Str | their: Str {
  she              | "she"     | "her"
  he               | "he"      | "his"
}

pub table Character | called: Str | full_name: Str    | role: Str             | pronouns: Pronouns {
  vivica            | "Vivica"    | "Vivica Sterling" | "Perfume empress"     | :she
  thorne            | "Thorne"    | "Thorne Sterling" | "Smiling attorney"    | :he
  brick             | "Brick"     | "Dr. Brick Mercy" | "Surgeon and model"   | :he
  crystal           | "Crystal"   | "Crystal Chablis" | "Vineyard heiress"    | :she
  dante             | "Dante"     | "Dante Nocturne"  | "Brooding stable boy" | :he
  faith             | "Faith"     | "Sister Faith"    | "Nun with a past"     | :she
  rex               | "Rex"       | "Rex Derrick"     | "Oil baron"           | :he
  lacey             | "Lacey"     | "Lacey Storm"     | "Weather anchor"      | :she
  gale              | "Gale"      | "Captain Gale"    | "Unlucky yachtsman"   | :he
  odile             | "Odile"     | "Countess Odile"  | "Professional widow"  | :she
  chase             | "Chase"     | "Chase Hunter"    | "Rogue detective"     | :he
  raven             | "Raven"     | "Raven LaRue"     | "Lounge singer"       | :she
}

pub Character is Json
