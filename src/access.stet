// Who may do what. A server is one newsroom, whose members may all read everything.

// A higher role may do all that a lower one may. Its rank is what server/members stores.
pub table Role | rank: Int {
  reporter     | 0
  editor       | 1
  admin        | 2
}
