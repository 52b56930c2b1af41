// Each account has one role, which is saved as its rank (`user.role`). An export that takes `Staff`
// in place of `User` is only for the editor.

pub type Role = author | editor

// The gap is for roles that are added later, since a saved rank can't change its meaning.
pub table Role.rank(self) -> Int {
  :author => 0
  :editor => 5
}

pub fn is_editor(rank: Int) -> Bool { rank >= Role.editor.rank() }

pub fn with_rank(rank: Int) -> Role {
  if is_editor(rank) { :editor } else { :author }
}
