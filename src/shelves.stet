// Says where each name's pages are kept, so that a rename needn't copy them. A name starts with the
// shelf that has the same name, and a rename swaps two names' shelves. So each name always has one
// shelf, and each shelf one name.
import server/store
import ./names { Name }

// `revision` is the library's revision when the name moved to this shelf.
data Move { shelf: Name, revision: Int }

// Only the names and shelves that have been swapped have rows.
pub type Shelves {
  moves: store.Table<Name, Move> = store.Table(),
  names: store.Table<Name, Name> = store.Table(),
}

pub Shelves is store.Tables

pub fn Shelves.new() -> Shelves { Shelves {} }

pub fn Shelves.shelf_of(self, name: Name) -> Name { @moves.get(name)?.shelf else name }

pub fn Shelves.name_on(self, shelf: Name) -> Name { @names.get(shelf) else shelf }

// Returns the revision of the name's last move, or 0 if it has never moved.
pub fn Shelves.moved_at(self, name: Name) -> Int { @moves.get(name)?.revision else 0 }

pub fn Shelves.swap(edit self, first: Name, second: Name, revision: Int) {
  (first_shelf, second_shelf) = (@shelf_of(first), @shelf_of(second))
  @move(first, second_shelf, revision)
  @move(second, first_shelf, revision)
}

fn Shelves.move(edit self, name: Name, shelf: Name, revision: Int) {
  @moves.put(name, Move { shelf, revision })
  @names.put(shelf, name)
}
