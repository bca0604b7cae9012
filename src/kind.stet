// Cold starts and ordinary ones each have their own driven rate and margin.
//
// A period's mark is only where a kind comes from. The plan or the drive for an unmarked period may
// be cold too, if it follows a cold one.

pub type Kind = ordinary | cold

// One value for each kind.
pub data ByKind<T: Owned> { ordinary: T, cold: T }

pub fn ByKind.of(self, kind: Kind) -> edit T {
  match kind {
    :ordinary => @ordinary
    :cold => @cold
  }
}
