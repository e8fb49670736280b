// The kinds of user.

// A rank is the number that the server library carries for a role. Roles aren't ordered, so ranks
// are only ever tested for equality.
pub table Role | rank: Int {
  supplier     | 1
  formulator   | 2
  reviewer     | 3
  admin        | 4
}
