// Everything that has been published. It's all that traders' replies are worked out from.
import server/store
import ./plant { Plant }

pub type Board {
  // Each plant is in service from its key until the next one.
  plants: store.Table<Moment, Plant> = store.Table(),
}

pub Board is store.Tables

pub fn Board.new() -> Board { Board {} }

pub fn Board.set_plant(edit self, from: Moment, take plant: Plant) { @plants.put(from, plant) }

pub fn Board.is_unchanged_since(self, before: Board) -> Bool {
  Board { plants } = self  // A new table won't compile until it's listed here.
  plants.all_changes(before.plants, (_, _, _) => false)
}
