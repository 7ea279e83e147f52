// Says where each name's pages are kept, so that a rename needn't copy them. A name starts with the
// shelf that has the same name, and a rename swaps two names' shelves. So each name always has one
// shelf, and each shelf one name.
import server/store
import ./names { Name }

// Only the names and shelves that have been swapped have rows.
pub type Shelves {
  by_name: store.Table<Name, Name> = store.Table(),
  names: store.Table<Name, Name> = store.Table(),
}

pub Shelves is store.Tables

pub fn Shelves.new() -> Shelves { Shelves {} }

// No two names share a shelf, and `name_on` finds the one that has it.
pub spec fn Shelves.is_valid(self) -> Bool {
  every name: Name {
    @name_on(@shelf_of(name)) == name and @shelf_of(@name_on(name)) == name
  }
}

pub fn Shelves.shelf_of(self, name: Name) -> Name { @by_name.get(name) else name }

pub fn Shelves.name_on(self, shelf: Name) -> Name { @names.get(shelf) else shelf }

// Returns the name that this one's pages had earlier.
pub fn Shelves.former_name(self, earlier: Shelves, name: Name) -> Name {
  earlier.name_on(@shelf_of(name))
}

pub fn Shelves.swap(edit self, first: Name, second: Name) {
  claim if (old self).is_valid() { @is_valid() }
  claim every name: Name {
    @shelf_of(name) == (old self).shelf_of(
      if name == first { second } else if name == second { first } else { name }
    )
  }

  (first_shelf, second_shelf) = (@shelf_of(first), @shelf_of(second))
  @assign(first, second_shelf)
  @assign(second, first_shelf)
}

fn Shelves.assign(edit self, name: Name, shelf: Name) {
  @by_name.put(name, shelf)
  @names.put(shelf, name)
}
